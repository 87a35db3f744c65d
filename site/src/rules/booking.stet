// Finds a time for new work.
import ./paintings { Painting }
import ./plan { Plan, StepRef }
import ./safety
import ./slots { Slot }
import ./steps { Step }
import ./treatments { Course }

// Adds a step after a painting's last, at the first safe start that's still to come. If there's
// none, it goes as soon as it can, and its clashes say what's in the way.
pub fn book(edit plan: Plan, painting: Size, step: Step, now: Slot) -> StepRef {
  ref = StepRef { painting, step: plan.paintings[painting].steps.size }
  plan.add_step(painting, Step { ..step, start: now + 1 })
  if first_clear_start(plan, painting, plan.step(ref)) is some(start) { plan.move_step(ref, start) }
  ref
}

pub fn take_in(edit plan: Plan, painting: Painting, course: Course, now: Slot) {
  index = plan.paintings.size
  plan.add_painting(painting)
  for treatment in course.treatments() { _ = book(edit plan, index, treatment.step(now), now) }
}

// A last step pushes nothing, so it's safe wherever it's clear, which is never past the collection.
fn first_clear_start(plan: Plan, painting: Size, step: Step) -> Slot? {
  require painting < plan.paintings.size

  for start in step.start..plan.paintings[painting].collection {
    if plan.hours.fits(start, step.work)
        and safety.is_clear(plan, painting, Step { ..step, start }) {
      return start
    }
  }

  none
}
