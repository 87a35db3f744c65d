// Fits a step, or a whole painting, into the plan.
import ./begun { first_to_come, has_begun }
import ./fitting { Setting }
import ./hazards
import ./paintings { Painting }
import ./plan { Plan, StepRef, changes_only, changes_only_steps, keeps_begun_work }
import ./push { NoRoom }
import ./slots { Slot }
import ./steps { Step }
import ./treatments { Course }

// What a painting is fitted around. One that's not in the plan yet has the index after the last.
pub fn setting_for(plan: Plan, index: Size, arrival: Slot?, now: Slot) -> Setting {
  claim every step: Step {
    result.others.has(step) == any ref: StepRef {
      plan.has(ref) and ref.painting != index and plan.step(ref) == step
    }
  }

  claim result == Setting { others: result.others, arrival, hours: plan.hours, now }

  others = plan.refs().filter(ref => ref.painting != index).map(ref => copy plan.step(ref))
  Setting { others, arrival, hours: plan.hours, now }
}

// Adds a step after a painting's last, at the first start that's free, whatever the collection.
pub fn book(edit plan: Plan, painting: Size, step: Step, now: Slot) -> StepRef {
  require painting < plan.paintings.size
  spec was = (old plan).paintings[painting]
  spec around = setting_for(old plan, painting, was.arrival, now)
  claim succeeds == any start: Slot { fitting.is_free_at(was.steps, step, start, around) }
  claim if fails { plan == old plan }
  claim changes_only_steps(old plan, plan, painting)
  claim was.steps.is_prefix_of(plan.paintings[painting].steps)
  claim if succeeds {
    result == StepRef { painting, step: was.steps.size }
      and plan.paintings[painting].steps.size == was.steps.size + 1
      and fitting.is_first_free(was.steps, step, plan.step(result), around)
  }

  ref = StepRef { painting, step: plan.paintings[painting].steps.size }
  setting = setting_for(plan, painting, plan.paintings[painting].arrival, now)
  plan.add_step(painting, fitting.place_after(plan.paintings[painting].steps, step, setting))
  ref
}

// Adds a painting that has no steps yet, with its whole course fitted in.
pub fn take_in(edit plan: Plan, painting: Painting, course: Course, now: Slot) {
  require painting.steps.is_empty() and now < slots.last_slot
  spec count = (old plan).paintings.size
  spec around = setting_for(old plan, count, painting.arrival, now)
  claim succeeds == (fitted(course.steps(now + 1), around) returns _)
  claim if fails { plan == old plan } else { is_addition(old plan, plan, painting) }
  claim if succeeds {
    fitted(course.steps(now + 1), around) returns placed and plan.paintings[count].steps == placed
  }

  claim if succeeds { is_harmless(plan, count, now) }

  // The ready time that she's shown is the one that she gets.
  spec shown = forecast(old plan, count, course.steps(now + 1), painting.arrival, now)
  claim if shown is :ready_by(ready) {
    succeeds and paintings.ready_at(plan.paintings[count].steps) == ready
  }

  setting = setting_for(plan, plan.paintings.size, painting.arrival, now)
  steps = fitted(course.steps(first_to_come(now)), setting)
  plan.add_painting(Painting { ..painting, steps })
}

// Replaces a painting, and fits it in.
pub fn fit_in(edit plan: Plan, index: Size, painting: Painting, now: Slot) {
  require index < plan.paintings.size
  spec around = setting_for(old plan, index, painting.arrival, now)
  claim succeeds == (fitted(painting.steps, around) returns _)
  claim if fails { plan == old plan } else { changes_only(old plan, plan, index) }
  claim if succeeds {
    fitted(painting.steps, around) returns placed
      and plan.paintings[index] == Painting { ..painting, steps: placed }
  }

  claim if succeeds { is_harmless(plan, index, now) }

  // Only a new order or a new arrival can disturb work that has begun.
  spec was = (old plan).paintings[index]
  claim if painting.steps == was.steps and painting.arrival == was.arrival {
    keeps_begun_work(old plan, plan, now)
  }

  claim if forecast(old plan, index, painting.steps, painting.arrival, now) is :ready_by(ready) {
    succeeds and paintings.ready_at(plan.paintings[index].steps) == ready
  }

  setting = setting_for(plan, index, painting.arrival, now)
  plan.set_painting(index, Painting { ..painting, steps: fitted(painting.steps, setting) })
}

// Steps in any state are first pushed until they work, as Save would push them, and then fitted.
pub fn fitted(steps: [Step], setting: Setting) -> List<Step> {
  claim if succeeds {
    push.settle(steps, setting.arrival, setting.hours) returns saved
      and fitting.is_fit(saved, result, setting)
  }

  fitting.fit(push.settle(steps, setting.arrival, setting.hours), setting)
}

pub type Forecast = ready_by(Int) | nothing_to_place | no_room(NoRoom)

// What would come of fitting these steps.
pub fn forecast(plan: Plan, index: Size, steps: [Step], arrival: Slot?, now: Slot) -> Forecast {
  // Some layout is ready then, and none is ready sooner.
  spec around = setting_for(plan, index, arrival, now)
  claim if push.settle(steps, arrival, plan.hours) returns saved {
    match result {
      :ready_by(ready) => (any step in saved { step.start > now })
        and (any layout: List<Step> {
          fitting.is_layout(saved, layout, around) and paintings.ready_at(layout) == ready
        })
        and every layout: List<Step> {
          if fitting.is_layout(saved, layout, around) { ready <= paintings.ready_at(layout) }
        }
      :nothing_to_place => every step in saved { step.start <= now }
      :no_room(_) => every layout: List<Step> { not fitting.is_layout(saved, layout, around) }
    }
  } else {
    result is :no_room(_)
  }

  placed = fitted(steps, setting_for(plan, index, arrival, now)) catch refusal {
    return :no_room(refusal)
  }

  if placed.all(step => has_begun(step.start, now)) { return :nothing_to_place }
  :ready_by(paintings.ready_at(placed))
}

// Nothing that's still to be done to this painting harms another, or is harmed by work on one.
pub spec fn is_harmless(plan: Plan, painting: Size, now: Slot) -> Bool {
  every own: StepRef {
    every other: StepRef {
      if plan.has(own)
          and own.painting == painting
          and plan.step(own).start > now
          and plan.has(other)
          and other.painting != painting {
        hazards.get_along(plan.step(own), plan.step(other))
      }
    }
  }
}

// The plan has this painting at its end, with whatever steps, and is otherwise as it was.
pub spec fn is_addition(before: Plan, after: Plan, painting: Painting) -> Bool {
  count = before.paintings.size
  after.hours == before.hours
    and after.paintings.size == count + 1
    and (every i in 0..count { after.paintings[i] == before.paintings[i] })
    and after.paintings[count] == Painting { ..painting, steps: after.paintings[count].steps }
}
