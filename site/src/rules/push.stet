// How the steps of one painting make way for each other.
import ./hours { Hours }
import ./slots { Slot }
import ./steps { Step }

// No working day is long enough for this step's handwork, or it was pushed off the calendar's end.
pub data NoRoom { step: Step }

// A step can't begin until the one before it is dry.
pub fn earliest_start(steps: [Step], index: Size) -> Int {
  require index <= steps.size

  if index == 0 { 0 } else { steps[index - 1].dry_at() }
}

// Whether all the handwork is in working hours, and every wait runs its full length.
pub fn is_workable(steps: [Step], hours: Hours) -> Bool {
  claim result == every i in 0..steps.size { can_start(steps, i, steps[i].start, hours) }

  for i, step in steps {
    if not can_start(steps, i, step.start, hours) { return false }
  }

  true
}

pub fn can_start(steps: [Step], index: Size, start: Slot, hours: Hours) -> Bool {
  require index < steps.size

  start >= earliest_start(steps, index) and hours.fits(start, steps[index].work)
}

// Pushes each step to the first time that it can start, and leaves it alone if it already can.
pub fn settle(steps: [Step], hours: Hours) -> List<Step> {
  claim if succeeds { result.size == steps.size and is_workable(result, hours) }
  claim if succeeds {
    every i in 0..steps.size { is_least_push(steps[i], result, i, hours) }
  }

  var settled = List<Step>()
  for step in steps {
    from = max(step.start, earliest_start(settled, settled.size))
    start = hours.next_start(from, step.work) else fail NoRoom { step }
    settled.push(Step { ..step, start })
  }

  settled
}

// The step at `index` is `was` with at most a later start, and no smaller push would have done.
pub spec fn is_least_push(was: Step, steps: [Step], index: Size, hours: Hours) -> Bool {
  index < steps.size
    and steps[index] == Step { ..was, start: steps[index].start }
    and steps[index].start >= was.start
    and every sooner: Slot {
      if was.start <= sooner < steps[index].start { not can_start(steps, index, sooner, hours) }
    }
}

// Moves one step to `start`, or as soon after that as it can go, and pushes the later ones.
pub fn move(steps: [Step], index: Size, start: Slot, hours: Hours) -> List<Step> {
  require index < steps.size
  proved require is_workable(steps, hours)
  claim if succeeds {
    is_workable(result, hours) and is_move(steps, index, start, result, hours)
  }

  var moved: List<Step> = steps
  moved[index].start = start
  settle(moved, hours)
}

pub spec fn is_move(before: [Step], index: Size, start: Slot, after: [Step], hours: Hours) -> Bool {
  after.size == before.size
    and index < before.size
    and (every i in 0..index { after[i] == before[i] })
    and is_least_push(Step { ..before[index], start }, after, index, hours)
    and every i in index + 1..before.size { is_least_push(before[i], after, i, hours) }
}

// The harms that workable steps rule out: being asked to work out of hours, and touching a
// painting while anything that was done to it is still drying.
pub proof fn workable_steps_do_no_harm(steps: [Step], hours: Hours, later: Size) {
  require is_workable(steps, hours) and later < steps.size
  claim every slot in steps[later].start..steps[later].start + steps[later].work {
    hours.is_working(slot)
  }

  claim every i in 0..later {
    steps[i].start + steps[i].work + steps[i].wait <= steps[later].start
  }

  if later > 0 { workable_steps_do_no_harm(steps, hours, later - 1) }
}
