// The whole calendar, and every way to change it. A change that fails leaves it as it was.
import json { Json }
import ./begun { has_begun }
import ./days_off { DaysOff }
import ./hours { Hours, Shift }
import ./paintings { Painting }
import ./push
import ./slots { Day, Slot }
import ./steps { Step }

pub type Plan { pub readonly hours: Hours, pub readonly paintings: List<Painting> }
  claim every painting in @paintings { push.is_workable(painting.steps, painting.arrival, @hours) }

pub Plan is Json

// The position of a painting in the plan, and of a step in that painting.
pub data StepRef { painting: Size, step: Size }

// This step has begun, on a day that she asked to take off.
pub data AlreadyBegun { ref: StepRef }

pub fn Plan.new(hours: Hours) -> Plan { Plan { hours, paintings: [] } }

pub fn Plan.has(self, ref: StepRef) -> Bool {
  ref.painting < @paintings.size and ref.step < @paintings[ref.painting].steps.size
}

pub fn Plan.step(self, ref: StepRef) -> read Step {
  require @has(ref)

  @paintings[ref.painting].steps[ref.step]
}

pub fn Plan.refs(self) -> List<StepRef> {
  claim every ref: StepRef { result.has(ref) == @has(ref) }

  var refs = List<StepRef>()
  for painting in 0..@paintings.size {
    for step in 0..@paintings[painting].steps.size {
      invariant every ref: StepRef {
        refs.has(ref) == (@has(ref) and (ref.painting, ref.step) < (painting, step))
      }

      refs.push(StepRef { painting, step })
    }
  }

  refs
}

pub fn Plan.move_step(edit self, ref: StepRef, start: Slot) {
  require @has(ref)
  claim if fails { self == old self } else { changes_only(old self, self, ref.painting) }
  spec was = old @paintings[ref.painting]
  claim @paintings[ref.painting] == Painting { ..was, steps: @paintings[ref.painting].steps }
  claim if succeeds {
    push.is_move(was.steps, ref.step, start, @paintings[ref.painting].steps, was.arrival, @hours)
  }

  spec asked = was.steps.with_item_at(ref.step, Step { ..was.steps[ref.step], start })
  claim succeeds == push.has_room(asked, was.arrival, old @hours)

  painting = @paintings[ref.painting]
  steps = push.move(painting.steps, ref.step, start, painting.arrival, @hours)
  @paintings[ref.painting].steps = steps
}

// Replaces a painting, whose steps may be in any state, since they're pushed until they work.
pub fn Plan.set_painting(edit self, index: Size, painting: Painting) {
  require index < @paintings.size
  claim if fails { self == old self } else { changes_only(old self, self, index) }
  claim succeeds == push.has_room(painting.steps, painting.arrival, @hours)
  claim if succeeds { is_settled(painting, @paintings[index], @hours) }
  claim if push.is_workable(painting.steps, painting.arrival, @hours) {
    succeeds and @paintings[index] == painting
  }

  @paintings[index] = settled(painting, @hours)
}

pub fn Plan.add_painting(edit self, painting: Painting) {
  spec count = old @paintings.size
  claim succeeds == push.has_room(painting.steps, painting.arrival, @hours)
  claim if fails { self == old self }
  claim if succeeds {
    @hours == old @hours
      and @paintings.size == count + 1
      and @paintings[..count] == old @paintings
      and is_settled(painting, @paintings[count], @hours)
  }

  @paintings.push(settled(painting, @hours))
}

pub fn Plan.remove_painting(edit self, index: Size) {
  require index < @paintings.size
  claim @hours == old @hours and @paintings == (old @paintings).without(index)

  _ = @paintings.remove(index)
}

// Gives her a new shift for each day of the week, and these days off, and pushes only work that's
// still to come. Changing one and then the other could push a step further than both together need.
pub fn Plan.set_week(edit self, shifts: List<Shift>, days_off: DaysOff, now: Slot) {
  require shifts.size == 7
  claim keeps_begun_work(old self, self, now)
  claim if succeeds { @hours.days_off == days_off }

  // Saving with nothing changed changes nothing.
  spec is_untouched = shifts == (old @hours).shifts and days_off == (old @hours).days_off
  claim if is_untouched { succeeds and self == old self }
  claim every day: Day {
    if succeeds and not is_untouched and day > slots.day_of(now) and not days_off.has(day) {
      @hours.shift_on(day) == shifts[slots.weekday_of(day)]
    }
  }

  // Today's working hours change only with its weekday's, or as it's taken off or given back.
  spec today = slots.day_of(now)
  spec asked = shifts[slots.weekday_of(today)]
  spec had = (old @hours).shifts[slots.weekday_of(today)]
  claim if (asked == had or not (asked.is_worked or had.is_worked))
      and days_off.has(today) == (old @hours).days_off.has(today) {
    every slot: Slot {
      if slots.day_of(slot) == today { @hours.is_working(slot) == (old @hours).is_working(slot) }
    }
  }

  // No wait is shortened, and nothing is pulled back.
  claim every i in 0..@paintings.size {
    push.is_delay((old @paintings)[i].steps, @paintings[i].steps)
  }

  spec hours = (old self).hours_with(shifts, days_off, now)
  spec were = old @paintings
  spec is_too_late = any ref: StepRef {
    (old self).has(ref)
      and (old self).step(ref).start <= now
      and days_off.has(slots.day_of((old self).step(ref).start))
  }

  claim succeeds
    == (not is_too_late
      and every painting in were { push.has_room(painting.steps, painting.arrival, hours) })
  claim if fails { self == old self } else { @hours == hours }
  claim if succeeds {
    @paintings.size == were.size
      and every i in 0..were.size { is_settled(were[i], @paintings[i], hours) }
  }

  // Begun work can't be moved, and a day off can't keep its hours for it.
  for ref in @refs() {
    start = @step(ref).start
    if has_begun(start, now) and days_off.has(slots.day_of(start)) { fail AlreadyBegun { ref } }
  }

  prove not is_too_late
  spec before = self
  @set_hours(@hours_with(shifts, days_off, now))
  prove every ref: StepRef {
    if before.has(ref) and before.step(ref).start <= now { @step(ref) == before.step(ref) }
  } by {
    // The steps before a begun one have begun too, so all of them still fit.
    steps = before.paintings[ref.painting].steps
    arrival = before.paintings[ref.painting].arrival
    push.workable_steps_do_no_harm(steps, arrival, before.hours, ref.step)
    prove every i in 0..=ref.step { @hours.fits(steps[i].start, steps[i].work) } by {
      prove before.step(StepRef { ..ref, step: i }).start <= now
      prove not days_off.has(slots.day_of(steps[i].start))
    }

    prove every i in 0..=ref.step {
      push.is_least_push(steps[i], @paintings[ref.painting].steps, i, arrival, @hours)
    }

    push.earlier_steps_stay(
      steps[..ref.step + 1],
      @paintings[ref.painting].steps,
      ref.step + 1,
      arrival,
      @hours,
    )
  }
}

// A new week, with the old shift kept on just those days that carry one over, or where begun work
// wouldn't fit it.
pub fn Plan.hours_with(self, shifts: List<Shift>, days_off: DaysOff, now: Slot) -> Hours {
  require shifts.size == 7
  claim result.shifts == shifts and result.days_off == days_off
  claim every day, shift in result.kept {
    shift == @hours.usual_shift_on(day)
      and ((@hours.kept.has(day) and carries_over(day, @hours, shifts, days_off, now))
        or any ref: StepRef {
          @has(ref)
            and slots.day_of(@step(ref).start) == day
            and @step(ref).start <= now
            and not Hours { shifts }.fits(@step(ref).start, @step(ref).work)
        })
  }

  claim if shifts == @hours.shifts and days_off == @hours.days_off { result == @hours }
  claim every day, _ in @hours.kept {
    if carries_over(day, @hours, shifts, days_off, now) { result.kept.has(day) }
  }

  claim every ref: StepRef {
    if @has(ref) and @step(ref).start <= now and not days_off.has(slots.day_of(@step(ref).start)) {
      result.fits(@step(ref).start, @step(ref).work)
    }
  }

  week = Hours { shifts }
  var kept = @hours.kept.filter((day, _) => carries_over(day, @hours, shifts, days_off, now))
  refs = @refs()
  for at, ref in refs {
    invariant every day, shift in kept { shift == @hours.usual_shift_on(day) }
    invariant every done in refs[..at] {
      @step(done).start > now
        or week.fits(@step(done).start, @step(done).work)
        or kept.has(slots.day_of(@step(done).start))
    }

    step = @step(ref)
    day = slots.day_of(step.start)
    if has_begun(step.start, now) and not week.fits(step.start, step.work) {
      kept[day] = @hours.usual_shift_on(day)
    }
  }

  Hours { shifts, kept, days_off }
}

// Whether a day that has kept an old shift goes on keeping it, even if no begun work needs it to.
fn carries_over(day: Day, hours: Hours, shifts: List<Shift>, days_off: DaysOff, now: Slot) -> Bool {
  require shifts.size == 7

  if shifts == hours.shifts and days_off == hours.days_off { return true }
  if days_off.has(day) or day > slots.day_of(now) { return false }
  if day < slots.day_of(now) { return shifts == hours.shifts }

  // The times of a weekday that she doesn't work are no part of her week.
  (asked, had) = (shifts[slots.weekday_of(day)], hours.shifts[slots.weekday_of(day)])
  asked == had or not (asked.is_worked or had.is_worked)
}

// Handwork that the new hours leave out is pushed to the next time that it fits.
fn Plan.set_hours(edit self, hours: Hours) {
  spec were = old @paintings
  claim succeeds
    == every painting in were { push.has_room(painting.steps, painting.arrival, hours) }
  claim if fails { identical(self, old self) } else { identical(@hours, hours) }
  claim if succeeds {
    @paintings.size == were.size
      and every i in 0..were.size { is_settled(were[i], @paintings[i], hours) }
  }

  // Hours that all the work already fits move nothing.
  claim if every painting in were { push.is_workable(painting.steps, painting.arrival, hours) } {
    succeeds and @paintings == were
  }

  var changed = Plan(hours)
  for painting in @paintings { changed.add_painting(painting) }
  self = changed
}

pub fn Plan.set_step(edit self, ref: StepRef, step: Step) {
  require @has(ref)
  spec asked = (old @paintings)[ref.painting].steps.with_item_at(ref.step, step)
  spec arrival = (old @paintings)[ref.painting].arrival
  claim succeeds == push.has_room(asked, arrival, @hours)
  claim if fails { self == old self } else { changes_steps(old self, self, ref.painting, asked) }
  claim if push.is_workable(asked, arrival, @hours) {
    succeeds and @paintings[ref.painting].steps == asked
  }

  @change_steps(ref.painting, steps => steps[ref.step] = step)
}

pub fn Plan.add_step(edit self, painting: Size, step: Step) {
  require painting < @paintings.size
  spec earlier = (old @paintings)[painting].steps
  spec arrival = (old @paintings)[painting].arrival
  claim succeeds == push.has_room(earlier + [step], arrival, @hours)
  claim if fails {
    self == old self
  } else {
    changes_steps(old self, self, painting, earlier + [step])
  }

  claim earlier.is_prefix_of(@paintings[painting].steps)

  @change_steps(painting, steps => steps.push(step))
  proof push.earlier_steps_stay(earlier, @paintings[painting].steps, earlier.size, arrival, @hours)
}

// This is never refused, and no other step moves.
pub fn Plan.remove_step(edit self, ref: StepRef) {
  require @has(ref)
  spec others = (old @paintings)[ref.painting].steps.without(ref.step)
  claim succeeds and changes_steps(old self, self, ref.painting, others)
  claim @paintings[ref.painting].steps == others

  @change_steps(ref.painting, steps => { _ = steps.remove(ref.step) })
}

fn Plan.change_steps(edit self, index: Size, change: fn(edit List<Step>)) {
  var painting = copy @paintings[index]
  change(edit painting.steps)
  @set_painting(index, painting)
}

fn settled(painting: Painting, hours: Hours) -> Painting {
  Painting { ..painting, steps: push.settle(painting.steps, painting.arrival, hours) }
}

// However a plan was come by, she's never asked to work on a painting that isn't here yet.
pub proof fn no_step_starts_before_its_arrival(plan: Plan, ref: StepRef) {
  require plan.has(ref)
  claim if plan.paintings[ref.painting].arrival is some(arrival) { plan.step(ref).start >= arrival }
}

// Nor is she ever asked to work on a day off.
pub proof fn no_handwork_is_on_a_day_off(plan: Plan, ref: StepRef) {
  require plan.has(ref)
  claim every slot in plan.step(ref).start..plan.step(ref).start + plan.step(ref).work {
    not plan.hours.days_off.has(slots.day_of(slot))
  }
}

// Changing only her days off moves no painting that has no handwork on one, so removing a day off
// moves nothing. A day after today has an old shift only if her clock has gone back.
pub fn days_off_move_nothing_else(plan: Plan, days_off: DaysOff, now: Slot, index: Size) -> Bool {
  require index < plan.paintings.size and days_off != plan.hours.days_off
  require every day, _ in plan.hours.kept { day <= slots.day_of(now) }
  require every step in plan.paintings[index].steps { not days_off.has(slots.day_of(step.start)) }
  claim result

  var changed = copy plan
  changed.set_week(plan.hours.shifts, days_off, now) catch _ { return changed == plan }
  spec was = plan.paintings[index]
  spec hours = plan.hours_with(plan.hours.shifts, days_off, now)
  prove every step in was.steps { hours.fits(step.start, step.work) }

  proof push.earlier_steps_stay(
    was.steps,
    changed.paintings[index].steps,
    was.steps.size,
    was.arrival,
    hours,
  )
  changed.paintings[index] == plan.paintings[index]
}

// What's done, or drying, is where it really is, so the harms that it's open to are still found.
pub spec fn keeps_begun_work(before: Plan, after: Plan, now: Slot) -> Bool {
  every ref: StepRef {
    if before.has(ref) and before.step(ref).start <= now {
      after.has(ref) and after.step(ref) == before.step(ref)
    }
  }
}

// This is the painting that she asked for, with no change but the pushes that its steps needed.
pub spec fn is_settled(asked: Painting, painting: Painting, hours: Hours) -> Bool {
  painting == Painting { ..asked, steps: painting.steps }
    and push.is_settling(asked.steps, painting.steps, asked.arrival, hours)
}

// One painting has the steps that she asked for, pushed as needed, and all else is as it was.
pub spec fn changes_steps(before: Plan, after: Plan, painting: Size, asked: [Step]) -> Bool {
  changes_only_steps(before, after, painting)
    and push.is_settling(
      asked,
      after.paintings[painting].steps,
      before.paintings[painting].arrival,
      after.hours,
    )
}

pub spec fn changes_only_steps(before: Plan, after: Plan, painting: Size) -> Bool {
  painting < before.paintings.size
    and changes_only(before, after, painting)
    and after.paintings[painting]
      == Painting { ..before.paintings[painting], steps: after.paintings[painting].steps }
}

// The hours and all the other paintings are as they were.
pub spec fn changes_only(before: Plan, after: Plan, painting: Size) -> Bool {
  after.hours == before.hours
    and after.paintings.size == before.paintings.size
    and every i in 0..before.paintings.size {
      i == painting or after.paintings[i] == before.paintings[i]
    }
}
