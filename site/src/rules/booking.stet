// Finds a time for new work.
import ./paintings { Painting }
import ./plan { Plan, StepRef }
import ./safety
import ./slots { Slot }
import ./steps { Step }
import ./treatments { Course }

// Adds a step after a painting's last, at the first safe start that's still to come. If there's
// none, it goes as soon as it can, and its clashes say what's in the way.
pub fn book(edit plan: Plan, painting: Size, step: Step, now: Slot) -> StepRef {
  ref = StepRef { painting, step: plan.paintings[painting].steps.size }
  plan.add_step(painting, Step { ..step, start: now + 1 })
  if safety.nearest_safe_start(plan, ref, now + 1) is some(start) { plan.move_step(ref, start) }
  ref
}

pub fn take_in(edit plan: Plan, painting: Painting, course: Course, now: Slot) {
  index = plan.paintings.size
  plan.add_painting(painting)
  for treatment in course.treatments() { _ = book(edit plan, index, treatment.step(now), now) }
}
