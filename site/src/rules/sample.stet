// The six paintings of a first visit. Their dates are counted in working days from today, and both
// sides of each clash fall on one day, so there are the same three to sort out on any day of the
// week.
import ./days_off { DaysOff }
import ./hours { Hours }
import ./paintings { Painting, Picture }
import ./plan { Plan }
import ./slots { Slot }
import ./steps { Step }
import ./treatments { Treatment }

// A number of working days from today, and an hour of that day.
type When = (Int, Int)

data Sketch {
  title: Text,
  nickname: Text,
  picture: Picture,
  collection: When,
  steps: List<(Treatment, When)>,
}

const sketches: List<Sketch> = [
  Sketch {
    title: "Harbor at Low Tide",
    nickname: "the harbor scene",
    picture: :harbor,
    collection: (4, 15),
    steps: [(:cleaning, (0, 10)), (:varnishing, (1, 9)), (:framing, (4, 9))],
  },
  Sketch {
    title: "Mrs. Aldous in Red",
    nickname: "the portrait",
    picture: :portrait,
    collection: (10, 12),
    steps: [
      (:filling, (0, 13)), (:sanding, (1, 13)), (:retouching, (5, 9)), (:varnishing, (6, 14)),
    ],
  },
  Sketch {
    title: "Lemons and a Jug",
    nickname: "the still life",
    picture: :lemons,
    collection: (12, 12),
    steps: [
      (:cleaning, (0, 15)), (:gluing, (2, 9)), (:filling, (5, 13)), (:sanding, (7, 9)),
      (:retouching, (7, 13)), (:varnishing, (9, 9)),
    ],
  },
  Sketch {
    title: "Orchard in May",
    nickname: "the orchard",
    picture: :orchard,
    collection: (14, 12),
    steps: [
      (:examining, (1, 11)), (:flattening, (2, 11)), (:lining, (8, 9)), (:varnishing, (11, 9)),
    ],
  },
  Sketch {
    title: "Moon over the Weir",
    nickname: "the nocturne",
    picture: :nocturne,
    collection: (4, 14),
    steps: [(:cleaning, (2, 15)), (:retouching, (3, 9)), (:framing, (4, 16))],
  },
  Sketch {
    title: "Fox in Winter",
    nickname: "the fox",
    picture: :fox,
    collection: (15, 12),
    steps: [
      (:examining, (3, 16)), (:cleaning, (4, 10)), (:filling, (6, 9)), (:consolidating, (10, 14)),
      (:retouching, (12, 9)),
    ],
  },
]

pub fn studio(today: Int) -> Plan {
  around(DaysOff(), today) else panic("the sample doesn't fit its hours")
}

// The sample with her own days off, or none if they leave too little of the calendar.
pub fn around(days_off: DaysOff, today: Int) -> Plan? {
  claim if result is some(plan) { plan.hours.days_off == days_off }

  var plan = Plan(Hours { ..Hours.nine_to_five(), days_off })
  for sketch in sketches {
    plan.add_painting(try sketch.painting(plan.hours, today)) catch _ { return none }
  }

  plan
}

fn Sketch.painting(self, hours: Hours, today: Int) -> Painting? {
  var steps = List<Step>()
  for (treatment, when) in @steps { steps.push(treatment.step(try slot_of(when, hours, today))) }

  // The portrait is to be sanded in the room where she varnishes, which is the first clash.
  if @picture == :portrait { steps[1].place = :back_easel }
  Painting {
    title: @title,
    nickname: @nickname,
    picture: @picture,
    collection: try slot_of(@collection, hours, today),
    steps,
  }
}

fn slot_of(when: When, hours: Hours, today: Int) -> Slot? {
  (working_days, hour) = when
  var day = today - 1
  for _ in 0..=working_days {
    day = slots.day_of(try hours.next_start((day + 1) * slots.per_day, 1))
  }

  day * slots.per_day + hour * slots.per_hour
}
