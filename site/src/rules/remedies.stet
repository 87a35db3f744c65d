// Small changes that would settle a clash without causing another.
import ./begun { has_begun }
import ./clashes { Clash }
import ./hours { Hours }
import ./plan { Plan, StepRef, changes_only_steps, keeps_begun_work }
import ./push
import ./safety
import ./slots { Slot }
import ./steps { Place, Step }

pub type Remedy = move(ref: StepRef, start: Slot) | relocate(ref: StepRef, place: Place)

// At most one change of room and one change of time. Work that has begun is left alone.
pub fn suggest(plan: Plan, clash: Clash, now: Slot) -> List<Remedy> {
  require clash.steps().all(ref => plan.has(ref))
  claim every remedy in result {
    is_safe(plan, remedy)
      and clash.steps().has(remedy.step())
      and plan.step(remedy.step()).start > now
  }

  claim every remedy in result {
    if remedy is :move(_, start) { start > now }
  }

  claim result.count(remedy => remedy is :move(_, _)) <= 1
  claim result.count(remedy => remedy is :relocate(_, _)) <= 1

  // A new time is offered whenever a step that hasn't begun has a safe start within reach.
  claim every ref in clash.steps() {
    if plan.step(ref).start > now and safety.nearest_safe_start(plan, ref, now) is not none {
      any remedy in result { remedy is :move(_, _) }
    }
  }

  waiting = clash.steps().filter(ref => not has_begun(plan.step(ref).start, now))
  var found = List<Remedy>()
  if other_room(plan, waiting) is some(remedy) { found.push(remedy) }
  if other_time(plan, waiting, now) is some(remedy) { found.push(remedy) }
  found
}

fn other_room(plan: Plan, refs: [StepRef]) -> Remedy? {
  for ref in refs {
    step = plan.step(ref)
    place = other_easel(step.place) else continue
    if safety.is_clear(plan, ref.painting, Step { ..step, place }) { return :relocate(ref, place) }
  }

  none
}

table other_easel(place: Place) -> Place? {
  :front_easel => :back_easel
  :back_easel  => :front_easel
  :flat_table  => none
}

fn other_time(plan: Plan, refs: [StepRef], now: Slot) -> Remedy? {
  for ref in refs {
    if safety.nearest_safe_start(plan, ref, now) is some(start) { return :move(ref, start) }
  }

  none
}

pub fn Remedy.applied_to(self, take plan: Plan) -> Plan {
  // A safe remedy is never refused. It takes its step out of every clash, and makes no new one.
  claim if is_safe(old plan, self) {
    succeeds
      and changes_only_steps(old plan, result, @step().painting)
      and safety.frees(old plan, result, @step())
  }

  // It does what its button says, and a change of room moves nothing.
  claim if is_safe(old plan, self) and succeeds {
    is_carried_out(
      self,
      (old plan).paintings[@step().painting].steps,
      result.paintings[@step().painting].steps,
      result.paintings[@step().painting].arrival,
      result.hours,
    )
  }

  spec before = plan
  match self {
    :move(ref, start) => plan.move_step(ref, start)
    :relocate(ref, place) => plan.set_step(ref, Step { ..plan.step(ref), place })
  }

  proof {
    if is_safe(before, self) { safety.clear_steps_make_no_clash(before, plan, @step()) }
  }

  plan
}

// With all that it pushes, a remedy changes no work that has begun, and puts none in the past.
pub proof fn a_remedy_leaves_the_past_alone(plan: Plan, clash: Clash, now: Slot, remedy: Remedy) {
  require clash.steps().all(ref => plan.has(ref)) and suggest(plan, clash, now).has(remedy)
  claim remedy.applied_to(plan) returns after
    and keeps_begun_work(plan, after, now)
    and keeps_begun_work(after, plan, now)

  // Only later steps are pushed, and they start after the remedy's own, which hasn't begun.
  painting = plan.paintings[remedy.step().painting]
  steps = painting.steps
  prove every later in remedy.step().step..steps.size { steps[later].start > now } by {
    push.workable_steps_do_no_harm(steps, painting.arrival, plan.hours, later)
  }
}

pub spec fn Remedy.step(self) -> StepRef {
  match self {
    :move(ref, _) | :relocate(ref, _) => ref
  }
}

pub spec fn is_safe(plan: Plan, remedy: Remedy) -> Bool {
  plan.has(remedy.step()) and match remedy {
    :move(ref, start) => safety.is_safe(plan, ref, start)
    :relocate(ref, place) => safety.is_clear(plan, ref.painting, Step { ..plan.step(ref), place })
  }
}

pub spec fn is_carried_out(
  remedy: Remedy,
  before: [Step],
  after: [Step],
  arrival: Slot?,
  hours: Hours,
) -> Bool {
  index = remedy.step().step
  index < before.size and match remedy {
    :move(_, start) =>
      push.is_move(before, index, start, after, arrival, hours) and after[index].start == start
    :relocate(_, place) => after == before.with_item_at(index, Step { ..before[index], place })
  }
}
