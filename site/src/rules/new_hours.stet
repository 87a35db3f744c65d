// Changing her week and her days off. A change that fails leaves the plan as it was.
import ./begun { has_begun }
import ./days_off { DaysOff }
import ./hours { Hours, Shift }
import ./plan { Plan, StepRef, is_settled, keeps_begun_work }
import ./push
import ./slots { Day, Slot }

// This step has begun, on a day that she asked to take off.
pub data AlreadyBegun { ref: StepRef }

// Gives her a new shift for each day of the week, and these days off, and pushes only work that's
// still to come. Changing one and then the other could push a step further than both together need.
pub fn set_week_and_days_off(edit plan: Plan, shifts: List<Shift>, days_off: DaysOff, now: Slot) {
  require shifts.size == 7
  claim keeps_begun_work(old plan, plan, now)
  claim if succeeds { plan.hours.days_off == days_off }

  // Saving with nothing changed changes nothing.
  spec is_untouched = shifts == (old plan).hours.shifts and days_off == (old plan).hours.days_off
  claim if is_untouched { succeeds and plan == old plan }
  claim every day: Day {
    if succeeds and not is_untouched and day > slots.day_of(now) and not days_off.has(day) {
      plan.hours.shift_on(day) == shifts[slots.weekday_of(day)]
    }
  }

  // Today's working hours change only with its weekday's, or as it's taken off or given back.
  spec today = slots.day_of(now)
  spec asked = shifts[slots.weekday_of(today)]
  spec had = (old plan).hours.shifts[slots.weekday_of(today)]
  claim if (asked == had or not (asked.is_worked or had.is_worked))
      and days_off.has(today) == (old plan).hours.days_off.has(today) {
    every slot: Slot {
      if slots.day_of(slot) == today {
        plan.hours.is_working(slot) == (old plan).hours.is_working(slot)
      }
    }
  }

  // No wait is shortened, and nothing is pulled back.
  claim every i in 0..plan.paintings.size {
    push.is_delay((old plan).paintings[i].steps, plan.paintings[i].steps)
  }

  spec hours = with_old_shifts_kept(old plan, shifts, days_off, now)
  spec were = (old plan).paintings
  spec is_too_late = any ref: StepRef {
    (old plan).has(ref)
      and (old plan).step(ref).start <= now
      and days_off.has(slots.day_of((old plan).step(ref).start))
  }

  claim succeeds
    == (not is_too_late
      and every painting in were { push.has_room(painting.steps, painting.arrival, hours) })
  claim if fails { plan == old plan } else { plan.hours == hours }
  claim if succeeds {
    plan.paintings.size == were.size
      and every i in 0..were.size { is_settled(were[i], plan.paintings[i], hours) }
  }

  // Begun work can't be moved, and a day off can't keep its hours for it.
  for ref in plan.refs() {
    start = plan.step(ref).start
    if has_begun(start, now) and days_off.has(slots.day_of(start)) { fail AlreadyBegun { ref } }
  }

  prove not is_too_late
  spec before = plan
  push_work_into(edit plan, with_old_shifts_kept(plan, shifts, days_off, now))
  prove every ref: StepRef {
    if before.has(ref) and before.step(ref).start <= now { plan.step(ref) == before.step(ref) }
  } by {
    // The steps before a begun one have begun too, so all of them still fit.
    steps = before.paintings[ref.painting].steps
    arrival = before.paintings[ref.painting].arrival
    push.workable_steps_do_no_harm(steps, arrival, before.hours, ref.step)
    prove every i in 0..=ref.step { plan.hours.fits(steps[i].start, steps[i].work) } by {
      prove before.step(StepRef { ..ref, step: i }).start <= now
      prove not days_off.has(slots.day_of(steps[i].start))
    }

    prove every i in 0..=ref.step {
      push.is_least_push(steps[i], plan.paintings[ref.painting].steps, i, arrival, plan.hours)
    }

    push.earlier_steps_stay(
      steps[..ref.step + 1],
      plan.paintings[ref.painting].steps,
      ref.step + 1,
      arrival,
      plan.hours,
    )
  }
}

// The hours that she gets. They're those that she asked for, except that a day keeps its old shift
// if begun work wouldn't fit the new one, or if it has kept one before and that lasts.
fn with_old_shifts_kept(plan: Plan, shifts: List<Shift>, days_off: DaysOff, now: Slot) -> Hours {
  require shifts.size == 7
  claim result.shifts == shifts and result.days_off == days_off
  spec is_untouched = shifts == plan.hours.shifts and days_off == plan.hours.days_off
  claim every day, shift in result.kept {
    shift == plan.hours.usual_shift_on(day)
      and ((plan.hours.kept.has(day)
          and (is_untouched or old_shift_lasts(day, plan.hours, shifts, days_off, now)))
        or any ref: StepRef {
          plan.has(ref)
            and slots.day_of(plan.step(ref).start) == day
            and plan.step(ref).start <= now
            and not Hours { shifts }.fits(plan.step(ref).start, plan.step(ref).work)
        })
  }

  claim if is_untouched { result == plan.hours }
  claim every day, _ in plan.hours.kept {
    if is_untouched or old_shift_lasts(day, plan.hours, shifts, days_off, now) {
      result.kept.has(day)
    }
  }

  claim every ref: StepRef {
    if plan.has(ref)
        and plan.step(ref).start <= now
        and not days_off.has(slots.day_of(plan.step(ref).start)) {
      result.fits(plan.step(ref).start, plan.step(ref).work)
    }
  }

  // Saving with nothing changed changes nothing, whatever the date.
  if shifts == plan.hours.shifts and days_off == plan.hours.days_off { return plan.hours }
  week = Hours { shifts }
  var kept =
    plan.hours.kept.filter((day, _) => old_shift_lasts(day, plan.hours, shifts, days_off, now))
  refs = plan.refs()
  for at, ref in refs {
    invariant every day, shift in kept { shift == plan.hours.usual_shift_on(day) }
    invariant every done in refs[..at] {
      plan.step(done).start > now
        or week.fits(plan.step(done).start, plan.step(done).work)
        or kept.has(slots.day_of(plan.step(done).start))
    }

    step = plan.step(ref)
    day = slots.day_of(step.start)
    if has_begun(step.start, now) and not week.fits(step.start, step.work) {
      kept[day] = plan.hours.usual_shift_on(day)
    }
  }

  Hours { shifts, kept, days_off }
}

// Whether a day's old shift outlasts a change to her hours, even if no begun work needs it to.
fn old_shift_lasts(
  day: Day,
  hours: Hours,
  shifts: List<Shift>,
  days_off: DaysOff,
  now: Slot,
) -> Bool {
  require shifts.size == 7

  // A day off has no hours to keep, and gets its usual ones if she gives it back.
  if days_off.has(day) { return false }
  today = slots.day_of(now)
  if day < today {
    // New days off leave the past as it was. A new week covers the past too, where its work allows.
    shifts == hours.shifts
  } else if day == today {
    // The rest of today mustn't close because she changed some other day.
    is_same_to_her(shifts[slots.weekday_of(day)], hours.shifts[slots.weekday_of(day)])
  } else {
    // Every day to come follows her week. One has an old shift only if her clock was set back.
    false
  }
}

// The times of a weekday that she doesn't work are no part of her week.
fn is_same_to_her(one: Shift, other: Shift) -> Bool {
  one == other or not (one.is_worked or other.is_worked)
}

// Handwork that the new hours leave out is pushed to the next time that it fits.
fn push_work_into(edit plan: Plan, hours: Hours) {
  spec were = (old plan).paintings
  claim succeeds
    == every painting in were { push.has_room(painting.steps, painting.arrival, hours) }
  claim if fails { identical(plan, old plan) } else { identical(plan.hours, hours) }
  claim if succeeds {
    plan.paintings.size == were.size
      and every i in 0..were.size { is_settled(were[i], plan.paintings[i], hours) }
  }

  // Hours that all the work already fits move nothing.
  claim if every painting in were { push.is_workable(painting.steps, painting.arrival, hours) } {
    succeeds and plan.paintings == were
  }

  var changed = Plan(hours)
  for painting in plan.paintings { changed.add_painting(painting) }
  plan = changed
}

// This is only here to be proved, and the page never calls it. A claim can't make a call that
// edits, so this makes it, and is proved always to return true.
//
// Changing only her days off moves no painting that has no handwork on one, so removing a day off
// moves nothing. A day after today has an old shift only if her clock has gone back.
pub fn days_off_move_nothing_else(
  plan: Plan,
  days_off: DaysOff,
  now: Slot,
  index: Size,
) -> ProofOnly<Bool> {
  require index < plan.paintings.size and days_off != plan.hours.days_off
  require every day, _ in plan.hours.kept { day <= slots.day_of(now) }
  require every step in plan.paintings[index].steps { not days_off.has(slots.day_of(step.start)) }
  claim result

  var changed = copy plan
  set_week_and_days_off(edit changed, plan.hours.shifts, days_off, now) catch _ {
    return proof_only(changed == plan)
  }

  spec was = plan.paintings[index]
  spec hours = with_old_shifts_kept(plan, plan.hours.shifts, days_off, now)
  prove every step in was.steps { hours.fits(step.start, step.work) }

  proof push.earlier_steps_stay(
    was.steps,
    changed.paintings[index].steps,
    was.steps.size,
    was.arrival,
    hours,
  )
  proof_only(changed.paintings[index] == plan.paintings[index])
}
