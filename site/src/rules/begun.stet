// What has begun, and what's still to come. Working code asks here. Claims, spec functions and the
// tests' models compare with `now` for themselves, so that they'd catch a slip in this file.
import ./slots { Slot }
import ./steps { Step }

// `now` is the half hour that's passing, which counts as begun from its first minute. Work has
// begun once the calendar says so, whether or not she really did it.
pub fn has_begun(start: Slot, now: Slot) -> Bool { start <= now }

// The first half hour that hasn't begun.
pub fn first_to_come(now: Slot) -> Int {
  claim every start: Slot { has_begun(start, now) == (start < result) }

  now + 1
}

pub data Move { name: Text, from: Slot, to: Slot }

// Work that has begun is where it really is, so she's asked about these before a form makes them.
// `were` has the steps in the order that they'd now have, with the starts that they had. `entered`
// is the position of a step whose start she has changed herself, which she isn't asked about.
pub fn moves(were: [Step], steps: [Step], entered: Size?, now: Slot) -> List<Move> {
  require were.size == steps.size
  claim every move: Move {
    result.has(move)
      == (move.from <= now and move.to != move.from and any i in 0..steps.size {
        entered != i
          and move == Move { name: steps[i].name, from: were[i].start, to: steps[i].start }
      })
  }

  // With nothing to ask about, all else that has begun stays where it is.
  claim result.is_empty() == every i in 0..steps.size {
    entered == i or were[i].start > now or steps[i].start == were[i].start
  }

  var found = List<Move>()
  for i, step in steps {
    from = were[i].start
    if has_begun(from, now) and step.start != from and entered != i {
      found.push(Move { name: step.name, from, to: step.start })
    }
  }

  found
}
