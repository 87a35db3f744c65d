// Where a step could safely go.
import ./begun { first_to_come, has_begun }
import ./clashes { Clash }
import ./hazards
import ./plan { Plan, StepRef, changes_only_steps }
import ./push
import ./slots { Slot, Span }
import ./steps { Step }

// A start is safe if neither the step nor any step that it pushes would be in a clash.
pub fn is_safe(plan: Plan, ref: StepRef, start: Slot) -> Bool {
  require plan.has(ref)
  spec before = plan.paintings[ref.painting].steps
  claim result
    == (push.move(
      before,
      ref.step,
      start,
      plan.paintings[ref.painting].arrival,
      plan.hours,
    ) returns after
      and after[ref.step].start == start
      and every i in 0..before.size {
        (i != ref.step and after[i] == before[i]) or is_clear(plan, ref.painting, after[i])
      })

  painting = plan.paintings[ref.painting]
  steps = painting.steps
  if not push.can_start(steps, ref.step, start, painting.arrival, plan.hours) { return false }
  moved = push.move(steps, ref.step, start, painting.arrival, plan.hours) catch _ { return false }
  for i, step in moved {
    if (i == ref.step or step != steps[i]) and not is_clear(plan, ref.painting, step) {
      return false
    }
  }

  true
}

// Whether this step of a painting is dry in time, and gets along with all work on the others.
pub fn is_clear(plan: Plan, painting: Size, step: Step) -> Bool {
  require painting < plan.paintings.size
  claim result
    == (step.dry_at() <= plan.paintings[painting].collection
      and every index in 0..plan.paintings.size {
        index == painting
          or every other in plan.paintings[index].steps { hazards.get_along(step, other) }
      })

  for index, neighbor in plan.paintings {
    if index != painting and not neighbor.steps.all(other => hazards.get_along(step, other)) {
      return false
    }
  }

  step.dry_at() <= plan.paintings[painting].collection
}

// The safe starts in this span that are still to come.
pub fn safe_starts(plan: Plan, ref: StepRef, within: Span, now: Slot) -> List<Slot> {
  require plan.has(ref)
  claim every start: Slot {
    result.has(start) == (within.has(start) and start > now and is_safe(plan, ref, start))
  }

  var starts = List<Slot>()
  for slot in max(within.from, first_to_come(now))..within.to {
    if Slot.of(slot) is some(start) and is_safe(plan, ref, start) { starts.push(start) }
  }

  starts
}

// The safe start that's closest to the step's own, among those that haven't begun.
pub fn nearest_safe_start(plan: Plan, ref: StepRef, now: Slot) -> Slot? {
  require plan.has(ref)
  claim if result is some(start) { start > now and is_safe(plan, ref, start) }

  // It finds one if there's one to find, and none is closer. A tie goes to the later.
  spec own = max(plan.step(ref).start, now + 1)
  claim every other: Slot {
    if other > now and is_safe(plan, ref, other) {
      result is some(start) and ((start - own).abs(), other) <= ((other - own).abs(), start)
    }
  }

  // Nothing is safe before the painting is here and dry, or after the collection.
  painting = plan.paintings[ref.painting]
  first = max(push.earliest_start(painting.steps, ref.step, painting.arrival), first_to_come(now))
  if first >= painting.collection { return none }
  middle = min(max(plan.step(ref).start, first_to_come(now)), painting.collection)
  for distance in 0..max(middle - first, painting.collection - middle) + 1 {
    // Nothing closer was safe.
    invariant every other: Slot {
      if other > now and middle - distance < other < middle + distance {
        not is_safe(plan, ref, other)
      }
    }

    for slot in [middle + distance, middle - distance] {
      if Slot.of(slot) is some(start) and not has_begun(start, now) and is_safe(plan, ref, start) {
        return start
      }
    }
  }

  none
}

// Every clash that's left was there before, and neither this step nor any that changed is in it.
pub spec fn frees(before: Plan, after: Plan, ref: StepRef) -> Bool {
  every clash: Clash {
    if clashes.is_real(after, clash) { is_unconnected(before, after, ref, clash) }
  }
}

pub spec fn is_unconnected(before: Plan, after: Plan, ref: StepRef, clash: Clash) -> Bool {
  clashes.is_real(before, clash)
    and is_bystander(before, after, ref, clash.cause)
    and if clash.trouble is :endangers(_, victim) { is_bystander(before, after, ref, victim) }
}

pub spec fn is_bystander(before: Plan, after: Plan, ref: StepRef, other: StepRef) -> Bool {
  other != ref
    and before.has(other)
    and after.has(other)
    and after.step(other) == before.step(other)
}

pub proof fn clear_steps_make_no_clash(before: Plan, after: Plan, ref: StepRef) {
  require before.has(ref) and changes_only_steps(before, after, ref.painting)

  spec were = before.paintings[ref.painting].steps
  spec are = after.paintings[ref.painting].steps

  require are.size == were.size and every i in 0..were.size {
    (i != ref.step and are[i] == were[i]) or is_clear(before, ref.painting, are[i])
  }

  claim frees(before, after, ref)

  prove every clash: Clash {
    if clashes.is_real(after, clash) { is_unconnected(before, after, ref, clash) }
  } by {
    if clash.trouble is :endangers(hazard, victim) {
      clashes.a_clash_says_what_and_when(after, clash, clash.span.from)
    }
  }
}

// Putting a step down where it's lit leaves it, and all that it pushes, out of every clash.
pub fn a_safe_move_makes_no_clash(plan: Plan, ref: StepRef, start: Slot) -> ProofOnly<Bool> {
  require plan.has(ref) and is_safe(plan, ref, start)
  claim succeeds and result

  var moved = copy plan
  moved.move_step(ref, start)
  proof clear_steps_make_no_clash(plan, moved, ref)
  proof_only(moved.step(ref).start == start and frees(plan, moved, ref))
}
