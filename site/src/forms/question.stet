// A form asks before it moves work that has begun.
import ../rules/begun { Move }
import ../rules/steps { Step }
import ../state/clock
import ../wording

// One form's question. `entries` is all that the form holds.
pub helper asking<Entries: Copy + Owned + Equal>(entries: Entries) {
  // The moves that she's being asked about, if any.
  pub var moves: List<Move> = []

  // Any change withdraws it, and so does typing that leaves the entries as they were, such as
  // clearing a number.
  task withdraw {
    restart on entries

    loop {
      @moves = []
      await Window.wait_for(["input"])
    }
  }

  // If this returns false, she's being asked. Her answer covers only the moves that she was shown,
  // since time may have passed and more work begun.
  pub fn allows(were: [Step], steps: [Step], has_agreed: Bool, entered: Size? = none) -> Bool {
    needed = begun.moves(were, steps, entered, clock.now)
    if needed.is_empty() or (has_agreed and needed == @moves) { return true }
    @moves = needed
    false
  }
}

pub view Question(moves: [Move], on.agree) {
  steps = moves.size.with_noun("step that has", "steps that have")

  <div class="alert warning question" role="alert">
    <p>"This would move {steps} already begun."</p>
    <ul>
      for i, move in moves key i { <li>{wording.would_move(move, clock.today)}</li> }
    </ul>
    <button type="button" class="small" on.click={on.agree()}>"Move it anyway"</button>
  </div>
}
