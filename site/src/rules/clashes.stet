// Finds everything that's wrong with a plan.
import ./hazards { Hazard }
import ./plan { Plan, StepRef }
import ./push
import ./slots { Slot, Span }
import ./steps { Step }

pub type Trouble = endangers(hazard: Hazard, victim: StepRef) | late

// A late painting's `cause` is its last step, and its `span` begins at the collection.
pub data Clash { cause: StepRef, trouble: Trouble, span: Span }

pub fn Clash.steps(self) -> List<StepRef> {
  match @trouble {
    :endangers(_, victim) => [@cause, victim]
    :late => [@cause]
  }
}

// Every clash, with the soonest first.
pub fn find(plan: Plan) -> List<Clash> {
  claim every clash: Clash { result.has(clash) == is_real(plan, clash) }
  claim is_soonest_first(result)

  plan.refs().flat_map(cause => caused_by(plan, cause)).sorted_by(clash => clash.span.from)
}

// The list that she sees. Nothing can be done about a clash that's over, so it's left out.
pub fn still_open(plan: Plan, now: Slot) -> List<Clash> {
  claim every clash: Clash {
    result.has(clash) == (is_real(plan, clash) and clash.span.to > now)
  }

  claim is_soonest_first(result)

  find(plan).filter(clash => clash.span.to > now)
}

pub spec fn is_soonest_first(clashes: [Clash]) -> Bool {
  every later in 0..clashes.size {
    every earlier in 0..later { clashes[earlier].span.from <= clashes[later].span.from }
  }
}

pub spec fn is_real(plan: Plan, clash: Clash) -> Bool {
  plan.has(clash.cause) and match clash.trouble {
    :endangers(hazard, victim) =>
      plan.has(victim) and between(plan, hazard, clash.cause, victim) == clash
    :late => lateness(plan, clash.cause) == clash
  }
}

fn caused_by(plan: Plan, cause: StepRef) -> List<Clash> {
  require plan.has(cause)
  claim every clash: Clash {
    result.has(clash) == (is_real(plan, clash) and clash.cause == cause)
  }

  var found = plan.refs().flat_map(victim => all_between(plan, cause, victim))
  if lateness(plan, cause) is some(late) { found.push(late) }
  found
}

fn all_between(plan: Plan, cause: StepRef, victim: StepRef) -> List<Clash> {
  require plan.has(cause) and plan.has(victim)
  claim every clash: Clash {
    result.has(clash)
      == (clash.trouble is :endangers(hazard, _) and between(plan, hazard, cause, victim) == clash)
  }

  Hazard.all.filter_map(hazard => between(plan, hazard, cause, victim))
}

fn between(plan: Plan, hazard: Hazard, cause: StepRef, victim: StepRef) -> Clash? {
  require plan.has(cause) and plan.has(victim)

  if cause.painting == victim.painting { return none }
  span = try hazards.danger(hazard, plan.step(cause), plan.step(victim))

  // Two steps that want the same thing make one clash, which is put down to the latecomer.
  if hazard is :hands | :flat_table and not comes_after(plan, cause, victim) { return none }
  Clash { cause, trouble: :endangers(hazard, victim), span }
}

fn comes_after(plan: Plan, one: StepRef, other: StepRef) -> Bool {
  (plan.step(one).start, one.painting) > (plan.step(other).start, other.painting)
}

fn lateness(plan: Plan, ref: StepRef) -> Clash? {
  painting = plan.paintings[ref.painting]
  dry_at = plan.step(ref).dry_at()
  if ref.step + 1 < painting.steps.size or dry_at <= painting.collection { return none }
  Clash { cause: ref, trouble: :late, span: Span { from: painting.collection, to: dry_at } }
}

// The five proofs below are what her list promises. The first two say that it raises no false
// alarm, the next two that it misses nothing, and the last what follows when it's empty.

// A clash between two steps is between two different paintings, and names the right hazard. Its
// time is exactly the half hours in which that harm is done.
pub proof fn a_clash_says_what_and_when(plan: Plan, clash: Clash, slot: Int) {
  require is_real(plan, clash)
  claim clash.span.from < clash.span.to
  claim if clash.trouble is :endangers(_, victim) { victim.painting != clash.cause.painting }
  claim if clash.trouble is :endangers(hazard, victim) {
    (clash.span.from <= slot < clash.span.to)
      == hazards.is_harmed_by(hazard, slot, plan.step(clash.cause), plan.step(victim))
  }
}

// A painting that's called late is late from its collection until the last of its work is dry.
pub proof fn a_late_painting_really_is(plan: Plan, clash: Clash) {
  require is_real(plan, clash) and clash.trouble is :late

  spec painting = plan.paintings[clash.cause.painting]
  spec last = painting.steps[painting.steps.size - 1]
  claim clash.cause.step == painting.steps.size - 1
  claim painting.collection == clash.span.from and clash.span.from < clash.span.to
  claim clash.span.to == last.start + last.work + last.wait
}

// Each harm that's still to come is on her list, whatever else is or was wrong. If two steps want
// the same thing, either may be named as the cause.
pub proof fn a_coming_harm_is_listed(
  plan: Plan,
  now: Slot,
  hazard: Hazard,
  one: StepRef,
  other: StepRef,
  slot: Int,
) {
  require plan.has(one) and plan.has(other) and one.painting != other.painting
  require slot >= now and hazards.is_harmed_by(hazard, slot, plan.step(one), plan.step(other))
  claim any clash in still_open(plan, now) {
    clash.span.from <= slot < clash.span.to
      and ((clash.cause == one and clash.trouble == :endangers(hazard, other))
        or (hazard is :hands | :flat_table
          and clash.cause == other
          and clash.trouble == :endangers(hazard, one)))
  }

  prove if between(plan, hazard, one, other) is some(clash) { still_open(plan, now).has(clash) }
  prove if hazard is :hands | :flat_table and between(plan, hazard, other, one) is some(clash) {
    still_open(plan, now).has(clash)
  }
}

// So is each painting with a step that isn't dry yet, and won't be by the collection.
pub proof fn a_coming_lateness_is_listed(plan: Plan, now: Slot, ref: StepRef) {
  require plan.has(ref)
  require not is_ready_by(plan.step(ref), max(now, plan.paintings[ref.painting].collection))
  claim any clash in still_open(plan, now) {
    clash.trouble is :late and clash.cause.painting == ref.painting
  }

  steps = plan.paintings[ref.painting].steps
  last = StepRef { ..ref, step: steps.size - 1 }

  // The last step dries last, so it's late too.
  push.workable_steps_do_no_harm(steps, plan.paintings[ref.painting].arrival, plan.hours, last.step)
  prove lateness(plan, last) is some(clash) and is_real(plan, clash) and clash.span.to > now
}

// What the page promises when it says "All is calm", even if earlier clashes have come and gone.
pub proof fn calm_means_no_harm_to_come(
  plan: Plan,
  now: Slot,
  one: StepRef,
  other: StepRef,
  slot: Int,
) {
  require still_open(plan, now).is_empty() and plan.has(one) and plan.has(other)
  claim is_ready_by(plan.step(one), max(now, plan.paintings[one.painting].collection))
  claim if slot >= now and one.painting != other.painting {
    not hazards.is_harmed(slot, plan.step(one), plan.step(other))
  }

  if not is_ready_by(plan.step(one), max(now, plan.paintings[one.painting].collection)) {
    a_coming_lateness_is_listed(plan, now, one)
  }

  if slot >= now and one.painting != other.painting {
    prove every hazard: Hazard {
      not hazards.is_harmed_by(hazard, slot, plan.step(one), plan.step(other))
    } by {
      if hazards.is_harmed_by(hazard, slot, plan.step(one), plan.step(other)) {
        a_coming_harm_is_listed(plan, now, hazard, one, other, slot)
      }
    }
  }
}

spec fn is_ready_by(step: Step, slot: Int) -> Bool { step.start + step.work + step.wait <= slot }
