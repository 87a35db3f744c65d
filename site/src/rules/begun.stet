// Work that has begun is where it really is, so she's asked before a form moves it.
import ./slots { Slot }
import ./steps { Step }

pub data Move { name: Text, from: Slot, to: Slot }

// `were` has the steps in the order that they'd now have, with the starts that they had.
pub fn moves(were: [Step], steps: [Step], now: Slot) -> List<Move> {
  require were.size == steps.size
  claim every move: Move {
    result.has(move)
      == (move.from <= now and move.to != move.from and any i in 0..steps.size {
        move == Move { name: steps[i].name, from: were[i].start, to: steps[i].start }
      })
  }

  // With nothing to ask about, all that has begun stays where it is.
  claim result.is_empty()
    == every i in 0..steps.size { were[i].start > now or steps[i].start == were[i].start }

  List
    .filled_by(steps.size, i => Move {
      name: steps[i].name,
      from: were[i].start,
      to: steps[i].start,
    })
    .filter(move => move.from <= now and move.to != move.from)
}
