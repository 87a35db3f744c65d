// What's going on in the studio at one moment.
import ./plan { Plan, StepRef }
import ./steps { Air, Place, Room }

// The steps that are being worked on or drying in this place.
pub fn steps_at(plan: Plan, place: Place, slot: Int) -> List<StepRef> {
  plan.refs().filter(ref => plan.step(ref).place == place and plan.step(ref).booking().has(slot))
}

pub fn has_air(plan: Plan, room: Room, air: Air, slot: Int) -> Bool {
  plan.paintings.any(
    painting => painting.steps.any(
      step => step.air == air and step.place.room == room and step.handwork().has(slot)
    )
  )
}
