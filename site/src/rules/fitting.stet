// How one painting's steps are laid out around the work on all the others.
import ./begun { first_to_come, has_begun }
import ./hazards
import ./hours { Hours }
import ./push { NoRoom }
import ./slots { Slot }
import ./steps { Step }

// What a fit has to work around.
pub data Setting { others: List<Step>, arrival: Slot?, hours: Hours, now: Slot }

pub fn Setting.with_only_begun_work(self) -> Setting {
  claim every step: Step {
    result.others.has(step) == (@others.has(step) and step.start <= @now)
  }

  claim result == Setting { ..self, others: result.others }

  Setting { ..self, others: @others.filter(other => has_begun(other.start, @now)) }
}

// Steps that have begun stay. Each other one, in order, gets the first start at which it's free.
pub fn fit(steps: [Step], setting: Setting) -> List<Step> {
  proved require push.is_workable(steps, setting.arrival, setting.hours)
  claim if succeeds { is_fit(steps, result, setting) }

  // It's only refused if there's no way to do it.
  claim succeeds == any layout: List<Step> { is_layout(steps, layout, setting) }

  var fitted = List<Step>()
  for step in steps {
    invariant push.is_workable(fitted, setting.arrival, setting.hours)
    invariant every i in 0..fitted.size { is_laid_out(steps[i], fitted[i], setting) }

    // No other layout has got ahead, so whatever start it gives this step is free here too.
    invariant every rival: List<Step> {
      if is_layout(steps, rival, setting) {
        every i in 0..fitted.size { fitted[i].dry_at() <= rival[i].dry_at() }
      }
    }

    fitted.push(
      if has_begun(step.start, setting.now) { step } else { place_after(fitted, step, setting) }
    )
  }

  fitted
}

// Gives a step the first start after the `earlier` ones at which it's free.
pub fn place_after(earlier: [Step], step: Step, setting: Setting) -> Step {
  claim if succeeds { is_first_free(earlier, step, result, setting) }
  claim succeeds == any start: Slot { is_free_at(earlier, step, start, setting) }

  var from =
    max(push.earliest_start(earlier, earlier.size, setting.arrival), first_to_come(setting.now))
  loop {
    start = setting.hours.next_start(from, step.work) else fail NoRoom { step }
    placed = Step { ..step, start }
    blocker = setting.others.first_where(other => is_in_the_way(other, placed)) else return placed
    from = hazards.clear_from(placed, blocker)
  }
}

// Most steps are nowhere near each other in time, which is quicker to see than a hazard.
fn is_in_the_way(other: Step, step: Step) -> Bool {
  claim result == not hazards.get_along(step, other)

  other.start < step.dry_at() and step.start < other.dry_at() and not hazards.get_along(step, other)
}

// The first working half hour still to come that begins with the painting ready.
pub fn promise(ready: Int, hours: Hours, now: Slot) -> Slot? {
  claim if result is some(slot) { slot >= ready and slot > now and hours.is_working(slot) }
  claim every other: Slot {
    if other >= ready and other > now and hours.is_working(other) {
      result is some(slot) and slot <= other
    }
  }

  hours.next_start(max(ready, first_to_come(now)), 1)
}

// The start is possible and still to come, and the step would clash with no other painting there.
pub spec fn is_free_at(earlier: [Step], step: Step, start: Slot, setting: Setting) -> Bool {
  start > setting.now
    and start >= push.earliest_start(earlier, earlier.size, setting.arrival)
    and setting.hours.fits(start, step.work)
    and every other in setting.others { hazards.get_along(Step { ..step, start }, other) }
}

pub spec fn is_first_free(earlier: [Step], asked: Step, placed: Step, setting: Setting) -> Bool {
  placed == Step { ..asked, start: placed.start }
    and is_free_at(earlier, asked, placed.start, setting)
    and every start: Slot {
      if is_free_at(earlier, asked, start, setting) { placed.start <= start }
    }
}

// Only the starts of steps that hadn't begun have changed, and those steps clash with nothing.
pub spec fn is_layout(before: [Step], after: [Step], setting: Setting) -> Bool {
  after.size == before.size
    and push.is_workable(after, setting.arrival, setting.hours)
    and every i in 0..before.size { is_laid_out(before[i], after[i], setting) }
}

pub spec fn is_laid_out(was: Step, step: Step, setting: Setting) -> Bool {
  if was.start <= setting.now { return step == was }
  step == Step { ..was, start: step.start }
    and step.start > setting.now
    and every other in setting.others { hazards.get_along(step, other) }
}

// No other layout would have any step dry sooner, so each has the first start that it could.
pub spec fn is_fit(before: [Step], after: [Step], setting: Setting) -> Bool {
  is_layout(before, after, setting) and every rival: List<Step> {
    if is_layout(before, rival, setting) {
      every i in 0..after.size { after[i].dry_at() <= rival[i].dry_at() }
    }
  }
}
