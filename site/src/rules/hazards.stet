// The ways in which a step on one painting can get in the way of a step on another.
import ./slots { Slot, Span }
import ./steps { Air, Step }

pub type Hazard = hands | flat_table | dust | damp

// When `cause` puts `victim` in this kind of danger, or none if it never does.
pub fn danger(hazard: Hazard, cause: Step, victim: Step) -> Span? {
  claim if result is some(span) { span.from < span.to }
  claim every slot: Int {
    is_harmed_by(hazard, slot, cause, victim)
      == (result is some(span) and span.from <= slot < span.to)
  }

  match hazard {
    :hands => cause.handwork().overlap(victim.handwork())
    :flat_table => sharing_table(cause, victim)
    :dust => exposure(:dusty, cause, victim)
    :damp => exposure(:damp, cause, victim)
  }
}

fn sharing_table(one: Step, other: Step) -> Span? {
  if one.place != :flat_table or other.place != :flat_table { return none }
  one.booking().overlap(other.booking())
}

fn exposure(air: Air, cause: Step, victim: Step) -> Span? {
  if cause.air != air or not victim.is_tacky or cause.place.room != victim.place.room {
    return none
  }

  cause.handwork().overlap(victim.booking())
}

pub fn get_along(one: Step, other: Step) -> Bool {
  claim if result {
    every slot: Int {
      not is_harmed(slot, one, other) and not is_harmed(slot, other, one)
    }
  }

  // There are no false alarms, since the harm is there as soon as both have begun.
  spec both_begun = max(one.start, other.start)
  claim result or is_harmed(both_begun, one, other) or is_harmed(both_begun, other, one)

  Hazard.all.all(
    hazard => danger(hazard, one, other) is none and danger(hazard, other, one) is none
  )
}

// How far a step has to be put off, at the least, to get past one that's in its way.
pub fn clear_from(step: Step, other: Step) -> Int {
  require not get_along(step, other)
  claim result > step.start
  claim every start: Slot {
    if step.start <= start < result { not get_along(Step { ..step, start }, other) }
  }

  needs_its_table = step.place == :flat_table and other.place == :flat_table
  would_spoil_it = step.air != :clean and other.is_tacky and step.place.room == other.place.room
  if needs_its_table or would_spoil_it { other.dry_at() } else { other.work_ends() }
}

// What she would find wrong on walking into the studio in this half hour. It's spelled out from the
// steps' own fields, so that it shares no mistake with the code above.
pub spec fn is_harmed(slot: Int, cause: Step, victim: Step) -> Bool {
  (is_in_hand(slot, cause) and is_in_hand(slot, victim))
    or (is_booked(slot, cause)
      and is_booked(slot, victim)
      and cause.place == :flat_table
      and victim.place == :flat_table)
    or (is_in_hand(slot, cause)
      and cause.air != :clean
      and is_booked(slot, victim)
      and victim.is_tacky
      and cause.place.room == victim.place.room)
}

// Which of those harms it is.
pub spec fn is_harmed_by(hazard: Hazard, slot: Int, cause: Step, victim: Step) -> Bool {
  claim if result { is_harmed(slot, cause, victim) }

  is_exposed = is_in_hand(slot, cause)
    and is_booked(slot, victim)
    and victim.is_tacky
    and cause.place.room == victim.place.room
  match hazard {
    :hands => is_in_hand(slot, cause) and is_in_hand(slot, victim)
    :flat_table => is_on_table(slot, cause) and is_on_table(slot, victim)
    :dust => is_exposed and cause.air == :dusty
    :damp => is_exposed and cause.air == :damp
  }
}

pub proof fn every_harm_has_a_name(slot: Int, cause: Step, victim: Step) {
  claim is_harmed(slot, cause, victim)
    == (is_harmed_by(:hands, slot, cause, victim)
      or is_harmed_by(:flat_table, slot, cause, victim)
      or is_harmed_by(:dust, slot, cause, victim)
      or is_harmed_by(:damp, slot, cause, victim))
}

spec fn is_on_table(slot: Int, step: Step) -> Bool {
  is_booked(slot, step) and step.place == :flat_table
}

spec fn is_in_hand(slot: Int, step: Step) -> Bool { step.start <= slot < step.start + step.work }

spec fn is_booked(slot: Int, step: Step) -> Bool {
  step.start <= slot < step.start + step.work + step.wait
}
