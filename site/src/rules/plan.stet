// The whole calendar, and the changes to its paintings and steps. A change that fails leaves it as
// it was. Her hours are changed in new_hours.stet.
import json { Json }
import ./hours { Hours }
import ./paintings { Painting }
import ./push
import ./slots { Slot }
import ./steps { Step }

pub type Plan { pub readonly hours: Hours, pub readonly paintings: List<Painting> }
  claim every painting in @paintings { push.is_workable(painting.steps, painting.arrival, @hours) }

pub Plan is Json

// The position of a painting in the plan, and of a step in that painting.
pub data StepRef { painting: Size, step: Size }

pub fn Plan.new(hours: Hours) -> Plan { Plan { hours, paintings: [] } }

pub fn Plan.has(self, ref: StepRef) -> Bool {
  ref.painting < @paintings.size and ref.step < @paintings[ref.painting].steps.size
}

pub fn Plan.step(self, ref: StepRef) -> read Step {
  require @has(ref)

  @paintings[ref.painting].steps[ref.step]
}

pub fn Plan.refs(self) -> List<StepRef> {
  claim every ref: StepRef { result.has(ref) == @has(ref) }

  var refs = List<StepRef>()
  for painting in 0..@paintings.size {
    for step in 0..@paintings[painting].steps.size {
      invariant every ref: StepRef {
        refs.has(ref) == (@has(ref) and (ref.painting, ref.step) < (painting, step))
      }

      refs.push(StepRef { painting, step })
    }
  }

  refs
}

pub fn Plan.move_step(edit self, ref: StepRef, start: Slot) {
  require @has(ref)
  claim if fails { self == old self } else { changes_only(old self, self, ref.painting) }
  spec was = old @paintings[ref.painting]
  claim @paintings[ref.painting] == Painting { ..was, steps: @paintings[ref.painting].steps }
  claim if succeeds {
    push.is_move(was.steps, ref.step, start, @paintings[ref.painting].steps, was.arrival, @hours)
  }

  spec asked = was.steps.with_item_at(ref.step, Step { ..was.steps[ref.step], start })
  claim succeeds == push.has_room(asked, was.arrival, old @hours)

  painting = @paintings[ref.painting]
  steps = push.move(painting.steps, ref.step, start, painting.arrival, @hours)
  @paintings[ref.painting].steps = steps
}

// Replaces a painting, whose steps may be in any state, since they're pushed until they work.
pub fn Plan.set_painting(edit self, index: Size, painting: Painting) {
  require index < @paintings.size
  claim if fails { self == old self } else { changes_only(old self, self, index) }
  claim succeeds == push.has_room(painting.steps, painting.arrival, @hours)
  claim if succeeds { is_settled(painting, @paintings[index], @hours) }
  claim if push.is_workable(painting.steps, painting.arrival, @hours) {
    succeeds and @paintings[index] == painting
  }

  @paintings[index] = settled(painting, @hours)
}

pub fn Plan.add_painting(edit self, painting: Painting) {
  spec count = old @paintings.size
  claim succeeds == push.has_room(painting.steps, painting.arrival, @hours)
  claim if fails { self == old self }
  claim if succeeds {
    @hours == old @hours
      and @paintings.size == count + 1
      and @paintings[..count] == old @paintings
      and is_settled(painting, @paintings[count], @hours)
  }

  @paintings.push(settled(painting, @hours))
}

pub fn Plan.remove_painting(edit self, index: Size) {
  require index < @paintings.size
  claim @hours == old @hours and @paintings == (old @paintings).without(index)

  _ = @paintings.remove(index)
}

pub fn Plan.set_step(edit self, ref: StepRef, step: Step) {
  require @has(ref)
  spec asked = (old @paintings)[ref.painting].steps.with_item_at(ref.step, step)
  spec arrival = (old @paintings)[ref.painting].arrival
  claim succeeds == push.has_room(asked, arrival, @hours)
  claim if fails { self == old self } else { changes_steps(old self, self, ref.painting, asked) }
  claim if push.is_workable(asked, arrival, @hours) {
    succeeds and @paintings[ref.painting].steps == asked
  }

  @change_steps(ref.painting, steps => steps[ref.step] = step)
}

pub fn Plan.add_step(edit self, painting: Size, step: Step) {
  require painting < @paintings.size
  spec earlier = (old @paintings)[painting].steps
  spec arrival = (old @paintings)[painting].arrival
  claim succeeds == push.has_room(earlier + [step], arrival, @hours)
  claim if fails {
    self == old self
  } else {
    changes_steps(old self, self, painting, earlier + [step])
  }

  claim earlier.is_prefix_of(@paintings[painting].steps)

  @change_steps(painting, steps => steps.push(step))
  proof push.earlier_steps_stay(earlier, @paintings[painting].steps, earlier.size, arrival, @hours)
}

// This is never refused, and no other step moves.
pub fn Plan.remove_step(edit self, ref: StepRef) {
  require @has(ref)
  spec others = (old @paintings)[ref.painting].steps.without(ref.step)
  claim succeeds and changes_steps(old self, self, ref.painting, others)
  claim @paintings[ref.painting].steps == others

  @change_steps(ref.painting, steps => { _ = steps.remove(ref.step) })
}

fn Plan.change_steps(edit self, index: Size, change: fn(edit List<Step>)) {
  var painting = copy @paintings[index]
  change(edit painting.steps)
  @set_painting(index, painting)
}

fn settled(painting: Painting, hours: Hours) -> Painting {
  Painting { ..painting, steps: push.settle(painting.steps, painting.arrival, hours) }
}

// However a plan was come by, she's never asked to work on a painting that isn't here yet.
pub proof fn no_step_starts_before_its_arrival(plan: Plan, ref: StepRef) {
  require plan.has(ref)
  claim if plan.paintings[ref.painting].arrival is some(arrival) { plan.step(ref).start >= arrival }
}

// Nor is she ever asked to work on a day off.
pub proof fn no_handwork_is_on_a_day_off(plan: Plan, ref: StepRef) {
  require plan.has(ref)
  claim every slot in plan.step(ref).start..plan.step(ref).start + plan.step(ref).work {
    not plan.hours.days_off.has(slots.day_of(slot))
  }
}

// What's done, or drying, is where it really is, so the harms that it's open to are still found.
pub spec fn keeps_begun_work(before: Plan, after: Plan, now: Slot) -> Bool {
  every ref: StepRef {
    if before.has(ref) and before.step(ref).start <= now {
      after.has(ref) and after.step(ref) == before.step(ref)
    }
  }
}

// This is the painting that she asked for, with no change but the pushes that its steps needed.
pub spec fn is_settled(asked: Painting, painting: Painting, hours: Hours) -> Bool {
  painting == Painting { ..asked, steps: painting.steps }
    and push.is_settling(asked.steps, painting.steps, asked.arrival, hours)
}

// One painting has the steps that she asked for, pushed as needed, and all else is as it was.
pub spec fn changes_steps(before: Plan, after: Plan, painting: Size, asked: [Step]) -> Bool {
  changes_only_steps(before, after, painting)
    and push.is_settling(
      asked,
      after.paintings[painting].steps,
      before.paintings[painting].arrival,
      after.hours,
    )
}

pub spec fn changes_only_steps(before: Plan, after: Plan, painting: Size) -> Bool {
  painting < before.paintings.size
    and changes_only(before, after, painting)
    and after.paintings[painting]
      == Painting { ..before.paintings[painting], steps: after.paintings[painting].steps }
}

// The hours and all the other paintings are as they were.
pub spec fn changes_only(before: Plan, after: Plan, painting: Size) -> Bool {
  after.hours == before.hours
    and after.paintings.size == before.paintings.size
    and every i in 0..before.paintings.size {
      i == painting or after.paintings[i] == before.paintings[i]
    }
}
