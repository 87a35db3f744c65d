// How the steps of one painting make way for each other.
import ./hours { Hours, fits_every_week }
import ./slots { Slot }
import ./steps { Step, longest_wait }

// No working day is long enough for this step's handwork, or it was pushed off the calendar's end.
pub data NoRoom { step: Step }

// A step can't begin until its painting has arrived, and the one before it is dry.
pub fn earliest_start(steps: [Step], index: Size, arrival: Slot?) -> Int {
  require index <= steps.size

  max(arrival else 0, if index == 0 { 0 } else { steps[index - 1].dry_at() })
}

// Whether all the handwork is in working hours after the arrival, and no wait is cut short.
pub fn is_workable(steps: [Step], arrival: Slot?, hours: Hours) -> Bool {
  claim result == every i in 0..steps.size { can_start(steps, i, steps[i].start, arrival, hours) }

  for i, step in steps {
    if not can_start(steps, i, step.start, arrival, hours) { return false }
  }

  true
}

pub fn can_start(steps: [Step], index: Size, start: Slot, arrival: Slot?, hours: Hours) -> Bool {
  require index < steps.size
  claim result
    == (hours.fits(start, steps[index].work)
      and (if arrival is some(arrives) { start >= arrives })
      and (index == 0
        or start >= steps[index - 1].start + steps[index - 1].work + steps[index - 1].wait))

  start >= earliest_start(steps, index, arrival) and hours.fits(start, steps[index].work)
}

// Pushes each step to the first time that it can start, and leaves it alone if it already can.
pub fn settle(steps: [Step], arrival: Slot?, hours: Hours) -> List<Step> {
  claim if succeeds {
    result.size == steps.size and is_workable(result, arrival, hours)
  }

  claim if succeeds {
    every i in 0..steps.size { is_least_push(steps[i], result, i, arrival, hours) }
  }

  claim succeeds == has_room(steps, arrival, hours)

  // She's only turned away for a sitting that's longer than any day, or near the calendar's end.
  spec is_ordinary = every step in steps {
    step.work <= hours.longest_shift()
      and is_far_from_the_end(max(step.start, hours.regular_from()), steps.size)
      and is_far_from_the_end(arrival else 0, steps.size)
  }

  claim if is_ordinary { succeeds }

  // Steps that already work are never refused, and stay where they are.
  claim if is_workable(steps, arrival, hours) { succeeds and result == steps }

  var settled = List<Step>()
  for step in steps {
    invariant every other: List<Step> {
      if is_delay(steps, other) and is_workable(other, arrival, hours) {
        every i in 0..settled.size { settled[i].start <= other[i].start }
      }
    }

    invariant if is_ordinary and settled.size > 0 {
      is_far_from_the_end(earliest_start(settled, settled.size, arrival), steps.size - settled.size)
    }

    from = max(step.start, earliest_start(settled, settled.size, arrival))
    proof {
      if is_ordinary {
        fits_every_week(hours, max(from, hours.regular_from()), step.work)
      }
    }

    start = hours.next_start(from, step.work) else fail NoRoom { step }
    settled.push(Step { ..step, start })
  }

  settled
}

// These are the steps that she asked for, in order, each pushed just as far as it had to be.
pub spec fn is_settling(asked: [Step], settled: [Step], arrival: Slot?, hours: Hours) -> Bool {
  settled.size == asked.size
    and every i in 0..asked.size { is_least_push(asked[i], settled, i, arrival, hours) }
}

// There's some way to make these steps work by putting them off, before the calendar ends.
pub spec fn has_room(steps: [Step], arrival: Slot?, hours: Hours) -> Bool {
  any delayed: List<Step> {
    is_delay(steps, delayed) and is_workable(delayed, arrival, hours)
  }
}

// From here, there's time for this many of the slowest steps, even if each waits eight days to
// begin.
pub spec fn is_far_from_the_end(start: Int, step_count: Int) -> Bool {
  start + step_count * (9 * slots.per_day + longest_wait) <= slots.last_slot
}

// These are the same steps in the same order, with the same waits, and none starts any sooner.
pub spec fn is_delay(before: [Step], after: [Step]) -> Bool {
  after.size == before.size and every i in 0..before.size {
    after[i] == Step { ..before[i], start: after[i].start } and after[i].start >= before[i].start
  }
}

// The step at `index` is `was` with at most a later start, and no smaller push would have done.
pub spec fn is_least_push(
  was: Step,
  steps: [Step],
  index: Size,
  arrival: Slot?,
  hours: Hours,
) -> Bool {
  index < steps.size
    and steps[index] == Step { ..was, start: steps[index].start }
    and steps[index].start >= was.start
    and every sooner: Slot {
      if was.start <= sooner < steps[index].start {
        not can_start(steps, index, sooner, arrival, hours)
      }
    }
}

// Moves one step to `start`, or as soon after that as it can go, and pushes the later ones.
pub fn move(steps: [Step], index: Size, start: Slot, arrival: Slot?, hours: Hours) -> List<Step> {
  require index < steps.size
  proved require is_workable(steps, arrival, hours)
  claim if succeeds {
    is_workable(result, arrival, hours) and is_move(steps, index, start, result, arrival, hours)
  }

  claim succeeds
    == has_room(steps.with_item_at(index, Step { ..steps[index], start }), arrival, hours)

  // Only a day that has kept its old shift can hold a sitting that's too long to move.
  claim if is_far_from_the_end(max(start, hours.regular_from()), steps.size)
      and is_far_from_the_end(arrival else 0, steps.size)
      and (every step in steps { is_far_from_the_end(step.start, steps.size) })
      and (hours.kept.is_empty() or every step in steps { step.work <= hours.longest_shift() }) {
    succeeds
  }

  var moved: List<Step> = steps
  moved[index].start = start
  settled = settle(moved, arrival, hours)
  proof earlier_steps_stay(steps, settled, index, arrival, hours)
  settled
}

pub proof fn earlier_steps_stay(
  before: [Step],
  after: [Step],
  count: Size,
  arrival: Slot?,
  hours: Hours,
) {
  require is_workable(before, arrival, hours) and count <= before.size
  require every i in 0..count { is_least_push(before[i], after, i, arrival, hours) }
  claim every i in 0..count { after[i] == before[i] }

  if count > 0 { earlier_steps_stay(before, after, count - 1, arrival, hours) }
}

pub spec fn is_move(
  before: [Step],
  index: Size,
  start: Slot,
  after: [Step],
  arrival: Slot?,
  hours: Hours,
) -> Bool {
  after.size == before.size
    and index < before.size
    and (every i in 0..index { after[i] == before[i] })
    and is_least_push(Step { ..before[index], start }, after, index, arrival, hours)
    and every i in index + 1..before.size { is_least_push(before[i], after, i, arrival, hours) }
}

// The harms that workable steps rule out: being asked to work out of hours, and touching a
// painting while anything that was done to it is still drying.
pub proof fn workable_steps_do_no_harm(steps: [Step], arrival: Slot?, hours: Hours, later: Size) {
  require is_workable(steps, arrival, hours) and later < steps.size
  claim every slot in steps[later].start..steps[later].start + steps[later].work {
    hours.is_working(slot)
  }

  claim every i in 0..later {
    steps[i].start + steps[i].work + steps[i].wait <= steps[later].start
  }

  if later > 0 { workable_steps_do_no_harm(steps, arrival, hours, later - 1) }
}
