// The whole calendar, and every way to change it. A change that fails leaves it as it was.
import json { Json }
import ./hours { Hours }
import ./paintings { Painting }
import ./push
import ./slots { Slot }
import ./steps { Step }

pub type Plan { pub readonly hours: Hours, pub readonly paintings: List<Painting> }
  claim every painting in @paintings { push.is_workable(painting.steps, @hours) }

pub Plan is Json

// The position of a painting in the plan, and of a step in that painting.
pub data StepRef { painting: Size, step: Size }

pub fn Plan.new(hours: Hours) -> Plan { Plan { hours, paintings: [] } }

pub fn Plan.has(self, ref: StepRef) -> Bool {
  ref.painting < @paintings.size and ref.step < @paintings[ref.painting].steps.size
}

pub fn Plan.step(self, ref: StepRef) -> read Step {
  require @has(ref)

  @paintings[ref.painting].steps[ref.step]
}

pub fn Plan.refs(self) -> List<StepRef> {
  claim every ref: StepRef { result.has(ref) == @has(ref) }

  var refs = List<StepRef>()
  for painting in 0..@paintings.size {
    for step in 0..@paintings[painting].steps.size {
      invariant every ref: StepRef {
        refs.has(ref) == (@has(ref) and (ref.painting, ref.step) < (painting, step))
      }

      refs.push(StepRef { painting, step })
    }
  }

  refs
}

pub fn Plan.move_step(edit self, ref: StepRef, start: Slot) {
  require @has(ref)
  claim if fails { self == old self } else { changes_only(old self, self, ref.painting) }
  spec was = old @paintings[ref.painting]
  claim @paintings[ref.painting] == Painting { ..was, steps: @paintings[ref.painting].steps }
  claim if succeeds {
    push.is_move(was.steps, ref.step, start, @paintings[ref.painting].steps, @hours)
  }

  spec asked = was.steps.with_item_at(ref.step, Step { ..was.steps[ref.step], start })
  claim succeeds == push.has_room(asked, old @hours)

  steps = push.move(@paintings[ref.painting].steps, ref.step, start, @hours)
  @paintings[ref.painting].steps = steps
}

// Replaces a painting, whose steps may be in any state, since they're pushed until they work.
pub fn Plan.set_painting(edit self, index: Size, painting: Painting) {
  require index < @paintings.size
  claim if fails { self == old self } else { changes_only(old self, self, index) }

  @paintings[index] = settled(painting, @hours)
}

pub fn Plan.add_painting(edit self, painting: Painting) {
  @paintings.push(settled(painting, @hours))
}

pub fn Plan.remove_painting(edit self, index: Size) { _ = @paintings.remove(index) }

// Handwork that the new hours leave out is pushed to the next time that it fits.
pub fn Plan.set_hours(edit self, hours: Hours) {
  claim if fails { self == old self } else { @hours == hours }

  var changed = Plan(hours)
  for painting in @paintings { changed.add_painting(painting) }
  self = changed
}

pub fn Plan.set_step(edit self, ref: StepRef, step: Step) {
  @change_steps(ref.painting, steps => steps[ref.step] = step)
}

pub fn Plan.add_step(edit self, painting: Size, step: Step) {
  @change_steps(painting, steps => steps.push(step))
}

pub fn Plan.remove_step(edit self, ref: StepRef) {
  @change_steps(ref.painting, steps => { _ = steps.remove(ref.step) })
}

fn Plan.change_steps(edit self, index: Size, change: fn(edit List<Step>)) {
  var painting = copy @paintings[index]
  change(edit painting.steps)
  @set_painting(index, painting)
}

fn settled(painting: Painting, hours: Hours) -> Painting {
  Painting { ..painting, steps: push.settle(painting.steps, hours) }
}

// The hours and all the other paintings are as they were.
pub spec fn changes_only(before: Plan, after: Plan, painting: Size) -> Bool {
  after.hours == before.hours
    and after.paintings.size == before.paintings.size
    and every i in 0..before.paintings.size {
      i == painting or after.paintings[i] == before.paintings[i]
    }
}
