// What the paintings have to share. Each has a lane under the calendar, to show who has booked it.
import ./clashes { Clash }
import ./plan { Plan }
import ./slots { Span }
import ./steps { Room, Step }

pub table Lane | label: Str {
  hands        | "Your hands"
  flat_table   | "Flat table"
  front_air    | "Front room air"
  back_air     | "Back room air"
}

// The time for which a step's handwork makes a demand on this lane.
pub fn Lane.handwork_of(self, step: Step) -> Span? {
  is_demanded = match self {
    :hands => true
    :flat_table => step.place == :flat_table
    :front_air | :back_air =>
      self == air_of(step.place.room) and (step.is_tacky or step.air != :clean)
  }

  if is_demanded { step.handwork() } else { none }
}

// The time for which its drying does.
pub fn Lane.drying_of(self, step: Step) -> Span? {
  is_demanded = match self {
    :hands => false
    :flat_table => step.place == :flat_table
    :front_air | :back_air => self == air_of(step.place.room) and step.is_tacky
  }

  if is_demanded { step.drying() } else { none }
}

pub fn Lane.shows(self, clash: Clash, plan: Plan) -> Bool {
  match clash.trouble {
    :endangers(:hands, _) => self == :hands
    :endangers(:flat_table, _) => self == :flat_table
    :endangers(:dust | :damp, _) => self == air_of(plan.step(clash.cause).place.room)
    :late => false
  }
}

table air_of(room: Room) -> Lane {
  :front => :front_air
  :back  => :back_air
}
