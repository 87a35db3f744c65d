// Small changes that would settle a clash without causing another.
import ./clashes { Clash }
import ./plan { Plan, StepRef }
import ./safety
import ./slots { Slot }
import ./steps { Place, Step }

pub type Remedy = move(ref: StepRef, start: Slot) | relocate(ref: StepRef, place: Place)

// At most one change of room and one change of time. Work that has begun is left alone.
pub fn suggest(plan: Plan, clash: Clash, now: Slot) -> List<Remedy> {
  waiting = clash.steps().filter(ref => plan.step(ref).start >= now)
  var found = List<Remedy>()
  if other_room(plan, waiting) is some(remedy) { found.push(remedy) }
  if other_time(plan, waiting, now) is some(remedy) { found.push(remedy) }
  found
}

fn other_room(plan: Plan, refs: [StepRef]) -> Remedy? {
  for ref in refs {
    step = plan.step(ref)
    place = other_easel(step.place) else continue
    if safety.is_clear(plan, ref.painting, Step { ..step, place }) { return :relocate(ref, place) }
  }

  none
}

table other_easel(place: Place) -> Place? {
  :front_easel => :back_easel
  :back_easel  => :front_easel
  :flat_table  => none
}

fn other_time(plan: Plan, refs: [StepRef], now: Slot) -> Remedy? {
  for ref in refs {
    if safety.nearest_safe_start(plan, ref, now) is some(start) { return :move(ref, start) }
  }

  none
}

pub fn Remedy.applied_to(self, take plan: Plan) -> Plan {
  match self {
    :move(ref, start) => plan.move_step(ref, start)
    :relocate(ref, place) => plan.set_step(ref, Step { ..plan.step(ref), place })
  }

  plan
}
