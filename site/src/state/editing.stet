// Which form is open, and what it's asking her.
import ../rules/begun { Move }
import ../rules/plan { Plan, StepRef }
import ./hand
import ./studio

pub type Form = step(StepRef) | new_step(painting: Size) | painting(Size) | new_painting | hours

data Opened { form: Form, plan: Plan }

var opened: Opened? = none

// The begun steps that the form would move, if it's waiting to hear whether it may.
pub var question: List<Move> = []

// A form names things by their positions, so it only applies to the plan that it was opened on.
pub live form: Form? = if @opened is some(opened) and opened.plan == studio.plan {
  opened.form
} else {
  none
}

task close_after_change {
  restart on studio.plan

  if @form is none { close() }
}

pub fn open(form: Form) { @opened = Opened { form, plan: hand.finish_move() } }

pub fn close() {
  @opened = none
  withdraw_question()
}

// If this returns false, she's being asked. Her answer covers only the moves that she was shown,
// since time may have passed and more work begun.
pub fn may_make(moves: List<Move>, has_agreed: Bool) -> Bool {
  if moves.is_empty() or (has_agreed and moves == @question) { return true }
  @question = moves
  false
}

pub fn withdraw_question() { @question = [] }

pub fn save(changed: Plan, description: Str) {
  close()
  studio.apply(changed, description)
}
