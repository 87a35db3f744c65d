// Finds everything that's wrong with a plan.
import ./hazards { Hazard }
import ./plan { Plan, StepRef }
import ./push
import ./slots { Span }

pub type Trouble = endangers(hazard: Hazard, victim: StepRef) | late

// A late painting's `cause` is its last step, and its `span` begins at the collection.
pub data Clash { cause: StepRef, trouble: Trouble, span: Span }

pub fn Clash.steps(self) -> List<StepRef> {
  match @trouble {
    :endangers(_, victim) => [@cause, victim]
    :late => [@cause]
  }
}

// Every clash, with the soonest first.
pub fn find(plan: Plan) -> List<Clash> {
  claim every clash: Clash { result.has(clash) == is_real(plan, clash) }

  plan.refs().flat_map(cause => caused_by(plan, cause)).sorted_by(clash => clash.span.from)
}

pub spec fn is_real(plan: Plan, clash: Clash) -> Bool {
  plan.has(clash.cause) and match clash.trouble {
    :endangers(hazard, victim) =>
      plan.has(victim) and between(plan, hazard, clash.cause, victim) == clash
    :late => lateness(plan, clash.cause) == clash
  }
}

fn caused_by(plan: Plan, cause: StepRef) -> List<Clash> {
  require plan.has(cause)
  claim every clash: Clash {
    result.has(clash) == (is_real(plan, clash) and clash.cause == cause)
  }

  var found = plan.refs().flat_map(victim => all_between(plan, cause, victim))
  if lateness(plan, cause) is some(late) { found.push(late) }
  found
}

fn all_between(plan: Plan, cause: StepRef, victim: StepRef) -> List<Clash> {
  require plan.has(cause) and plan.has(victim)
  claim every clash: Clash {
    result.has(clash)
      == (clash.trouble is :endangers(hazard, _) and between(plan, hazard, cause, victim) == clash)
  }

  Hazard.all.filter_map(hazard => between(plan, hazard, cause, victim))
}

fn between(plan: Plan, hazard: Hazard, cause: StepRef, victim: StepRef) -> Clash? {
  if cause.painting == victim.painting { return none }
  span = try hazards.danger(hazard, plan.step(cause), plan.step(victim))

  // Two steps that want the same thing make one clash, which is put down to the latecomer.
  if hazard is :hands | :flat_table and not comes_after(plan, cause, victim) { return none }
  Clash { cause, trouble: :endangers(hazard, victim), span }
}

fn comes_after(plan: Plan, one: StepRef, other: StepRef) -> Bool {
  (plan.step(one).start, one.painting) > (plan.step(other).start, other.painting)
}

fn lateness(plan: Plan, ref: StepRef) -> Clash? {
  painting = plan.paintings[ref.painting]
  dry_at = plan.step(ref).dry_at()
  if ref.step + 1 < painting.steps.size or dry_at <= painting.collection { return none }
  Clash { cause: ref, trouble: :late, span: Span { from: painting.collection, to: dry_at } }
}

// If no clash is found, then no painting is ever harmed by work on another.
pub proof fn no_clashes_means_no_harm(plan: Plan, one: StepRef, other: StepRef, slot: Int) {
  require find(plan).is_empty()
    and plan.has(one)
    and plan.has(other)
    and one.painting != other.painting
  claim not hazards.is_harmed(slot, plan.step(one), plan.step(other))

  prove every hazard: Hazard {
    between(plan, hazard, one, other) is none and between(plan, hazard, other, one) is none
  }
}

// Nor does a painting leave while any of its steps is still drying.
pub proof fn no_clashes_means_on_time(plan: Plan, ref: StepRef) {
  require find(plan).is_empty() and plan.has(ref)
  claim plan.step(ref).dry_at() <= plan.paintings[ref.painting].collection

  steps = plan.paintings[ref.painting].steps
  last = StepRef { ..ref, step: steps.size - 1 }
  prove if lateness(plan, last) is some(clash) { is_real(plan, clash) }

  // The last step is on time, and all the others are dry before it begins.
  push.workable_steps_do_no_harm(steps, plan.hours, last.step)
}

// A clash between two steps is never a false alarm.
pub proof fn a_clash_means_harm(plan: Plan, clash: Clash) {
  require find(plan).has(clash)
  claim if clash.trouble is :endangers(_, victim) {
    victim.painting != clash.cause.painting
      and hazards.is_harmed(clash.span.from, plan.step(clash.cause), plan.step(victim))
  }
}

// It names the right hazard, and its time is exactly the half hours in which that harm is done.
pub proof fn a_clash_says_what_and_when(plan: Plan, clash: Clash, slot: Int) {
  require is_real(plan, clash)
  claim clash.span.from < clash.span.to
  claim if clash.trouble is :endangers(hazard, victim) {
    (clash.span.from <= slot < clash.span.to)
      == hazards.is_harmed_by(hazard, slot, plan.step(clash.cause), plan.step(victim))
  }
}

// A painting that's called late is late from its collection until the last of its work is dry.
pub proof fn a_late_painting_really_is(plan: Plan, clash: Clash) {
  require is_real(plan, clash) and clash.trouble is :late

  spec painting = plan.paintings[clash.cause.painting]
  spec last = painting.steps[painting.steps.size - 1]
  claim clash.cause.step == painting.steps.size - 1
  claim painting.collection == clash.span.from and clash.span.from < clash.span.to
  claim clash.span.to == last.start + last.work + last.wait
}
