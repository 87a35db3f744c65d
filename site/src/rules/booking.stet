// Finds a time for new work.
import ./paintings { Painting }
import ./plan { Plan, StepRef, changes_only_steps }
import ./push
import ./safety
import ./slots { Slot }
import ./steps { Step }
import ./treatments { Course, Treatment }

// Adds a step after a painting's last, at the first safe start that's still to come. If there's
// none, it goes as soon as it can, and its clashes say what's in the way.
pub fn book(edit plan: Plan, painting: Size, step: Step, now: Slot) -> StepRef {
  require painting < plan.paintings.size and now < slots.last_slot
  spec earlier = (old plan).paintings[painting].steps
  spec arrival = (old plan).paintings[painting].arrival
  claim succeeds == push.has_room(earlier + [Step { ..step, start: now + 1 }], arrival, plan.hours)
  claim if fails { plan == old plan }
  claim changes_only_steps(old plan, plan, painting)
  claim earlier.is_prefix_of(plan.paintings[painting].steps)
  claim if succeeds {
    result == StepRef { painting, step: earlier.size }
      and plan.paintings[painting].steps.size == earlier.size + 1
  }

  claim if succeeds { is_well_booked(plan, result, step, now) }

  ref = StepRef { painting, step: plan.paintings[painting].steps.size }
  plan.add_step(painting, Step { ..step, start: now + 1 })
  if first_clear_start(plan, painting, plan.step(ref)) is some(start) { plan.move_step(ref, start) }
  ref
}

// Adds a painting that has no steps yet, and books its course a step at a time. If a step has no
// room, the plan keeps those before it, so the form tries this on a copy.
pub fn take_in(edit plan: Plan, painting: Painting, course: Course, now: Slot) {
  require painting.steps.is_empty()
  claim is_addition(old plan, plan, painting)
  claim if succeeds {
    has_course(plan, (old plan).paintings.size, course.treatments(), now)
  }

  claim if fails { book failed _ }

  index = plan.paintings.size
  plan.add_painting(painting)
  planned = course.treatments()
  for position, treatment in planned {
    invariant has_course(plan, index, planned[..position], now)

    spec before = plan
    _ = book(edit plan, index, treatment.step(now), now)
    prove every i in 0..position {
      is_well_booked(plan, StepRef { painting: index, step: i }, planned[i].step(now), now)
    } by {
      bookings_stay(before, plan, StepRef { painting: index, step: i }, planned[i].step(now), now)
    }
  }
}

// A last step pushes nothing, so it's safe wherever it's clear, which is never past the collection.
fn first_clear_start(plan: Plan, painting: Size, step: Step) -> Slot? {
  require painting < plan.paintings.size
  claim if result is some(start) {
    start >= step.start and is_clear_at(plan, painting, step, start)
  }

  claim every other: Slot {
    if other >= step.start and is_clear_at(plan, painting, step, other) {
      result is some(start) and start <= other
    }
  }

  for start in step.start..plan.paintings[painting].collection {
    if plan.hours.fits(start, step.work)
        and safety.is_clear(plan, painting, Step { ..step, start }) {
      return start
    }
  }

  none
}

// The step is the one that she asked for, and is still to come. It has the first safe start, or if
// no start is safe, the first that's possible.
pub spec fn is_well_booked(plan: Plan, ref: StepRef, asked: Step, now: Slot) -> Bool {
  if not plan.has(ref) { return false }
  start = plan.step(ref).start
  is_safe = is_clear_at(plan, ref.painting, asked, start)
  plan.step(ref) == Step { ..asked, start } and start > now and every other: Slot {
    if other > now
        and push.can_start(
          plan.paintings[ref.painting].steps,
          ref.step,
          other,
          plan.paintings[ref.painting].arrival,
          plan.hours,
        ) {
      if is_clear_at(plan, ref.painting, asked, other) {
        is_safe and start <= other
      } else {
        is_safe or start <= other
      }
    }
  }
}

pub spec fn is_clear_at(plan: Plan, painting: Size, step: Step, start: Slot) -> Bool {
  painting < plan.paintings.size
    and plan.hours.fits(start, step.work)
    and safety.is_clear(plan, painting, Step { ..step, start })
}

// The painting has just these treatments, in this order.
pub spec fn has_course(plan: Plan, painting: Size, planned: [Treatment], now: Slot) -> Bool {
  painting < plan.paintings.size
    and plan.paintings[painting].steps.size == planned.size
    and every i in 0..planned.size {
      is_well_booked(plan, StepRef { painting, step: i }, planned[i].step(now), now)
    }
}

// The plan has this painting at its end, with whatever steps, and is otherwise as it was.
pub spec fn is_addition(before: Plan, after: Plan, painting: Painting) -> Bool {
  count = before.paintings.size
  after.hours == before.hours
    and after.paintings.size == count + 1
    and (every i in 0..count { after.paintings[i] == before.paintings[i] })
    and after.paintings[count] == Painting { ..painting, steps: after.paintings[count].steps }
}

// Adding more steps doesn't spoil a booking.
proof fn bookings_stay(before: Plan, after: Plan, ref: StepRef, asked: Step, now: Slot) {
  require changes_only_steps(before, after, ref.painting)
    and is_well_booked(before, ref, asked, now)
  require before.paintings[ref.painting].steps.is_prefix_of(after.paintings[ref.painting].steps)
  claim is_well_booked(after, ref, asked, now)
}
