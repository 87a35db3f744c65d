// The starts that a step in her hand can stop at, and how she gets from one to another.
import ./plan { Plan, StepRef }
import ./push
import ./slots { Slot, Span }

pub type Direction = earlier | later

// Every start that's in working hours, and after the arrival and the wait before it, safe or not.
pub fn all(plan: Plan, ref: StepRef, within: Span) -> List<Slot> {
  require plan.has(ref)
  spec own = plan.paintings[ref.painting]
  claim every start: Slot {
    result.has(start)
      == (within.has(start) and push.can_start(own.steps, ref.step, start, own.arrival, plan.hours))
  }

  painting = plan.paintings[ref.painting]
  var starts = List<Slot>()
  for slot in within.from..within.to {
    if Slot.of(slot) is some(start)
        and push.can_start(painting.steps, ref.step, start, painting.arrival, plan.hours) {
      starts.push(start)
    }
  }

  starts
}

pub fn next(starts: [Slot], from: Slot, direction: Direction) -> Slot? {
  match direction {
    :earlier => starts.last_where(start => start < from)
    :later => starts.first_where(start => start > from)
  }
}

// Joins starts that follow one another, so that each run of them can be lit as one place.
pub fn runs(starts: [Slot]) -> List<Span> {
  // No run reaches over a start that isn't among these, and none of these is left dark.
  claim every run in result { is_run_of(starts, run) }
  claim every start in starts {
    any run in result { run.has(start) }
  }

  var joined = List<Span>()
  for start in starts {
    if edit joined.last() is some(run) and run.to == start {
      run.to += 1
    } else {
      joined.push(Span { from: start, to: start + 1 })
    }
  }

  joined
}

pub spec fn is_run_of(starts: [Slot], run: Span) -> Bool {
  run.from < run.to and every slot in run.from..run.to {
    any start in starts { start == slot }
  }
}

expect runs([3, 4, 5, 9]) == [Span { from: 3, to: 6 }, Span { from: 9, to: 10 }]
expect next([3, 4, 9], 4, :later) == 9 and next([3, 4, 9], 3, :earlier) is none
