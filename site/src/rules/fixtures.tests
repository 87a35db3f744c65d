// What the tests of the rules share.
import ./days_off { DaysOff, Stretch }
import ./hours { Hours, Shift }
import ./paintings { Painting }
import ./plan { Plan }
import ./slots { Slot }
import ./steps { Air, Place, Step, Wait, Work }

// Days are counted from Monday, March 1, 2027, which is also when a page test's clock starts.
pub const monday = 20_878
pub const tuesday = monday + 1
pub const wednesday = monday + 2
pub const thursday = monday + 3
pub const friday = monday + 4
pub const saturday = monday + 5
pub const next_monday = monday + 7

pub fn at(day: Int, hour: Int, minute: Int = 0) -> Slot { day * 48 + hour * 2 + minute / 30 }

// Each pair is a first and a last date in March 2027.
pub fn off_in_march(dates: [(Int, Int)]) -> DaysOff {
  var days_off = DaysOff()
  for (first, last) in dates {
    days_off.add(Stretch { first: monday + first - 1, last: monday + last - 1 })
  }

  days_off
}

pub fn harbor(steps: List<Step>, collection: Slot = at(monday + 21, 12)) -> Painting {
  Painting { title: "Harbor", nickname: "the harbor scene", picture: :harbor, collection, steps }
}

pub fn portrait(steps: List<Step>, collection: Slot = at(monday + 21, 12)) -> Painting {
  Painting { title: "Portrait", nickname: "the portrait", picture: :portrait, collection, steps }
}

// Two hours' work on the flat table, which it then holds for the whole wait.
pub fn pressing(start: Slot, wait: Wait) -> Step {
  Step { name: "Pressing", start, work: 4, wait, place: :flat_table }
}

// The harbor scene takes the table at 9 on this day, and frees it at 11, so many days later. It's
// in time for its collection.
pub fn holding_the_table(day: Int, days: Int) -> Painting {
  harbor([pressing(at(day, 9), days * 48)], collection: at(day + days + 1, 12))
}

pub fn plan_of(paintings: [Painting]) -> Plan {
  var plan = Plan(Hours.nine_to_five())
  for painting in paintings { plan.add_painting(painting) }
  plan
}

pub const gluing = Step { name: "Gluing", start: at(monday, 9), work: 4, wait: 48 }
pub const filling = Step { name: "Filling", start: at(tuesday, 11), work: 6 }

pub fn two_paintings() -> Plan { plan_of([portrait([gluing, filling]), harbor([filling])]) }

pub fn starts(plan: Plan) -> List<Slot> {
  plan.paintings.flat_map(painting => painting.steps.map(step => step.start))
}

// All of a step but its times, since tests draw those from different ranges.
pub data DrawnStep { place: Place, air: Air, is_tacky: Bool }

pub fn DrawnStep.timed(self, start: Slot, work: Work, wait: Wait) -> Step {
  Step { name: "", start, work, wait, place: @place, air: @air, is_tacky: @is_tacky }
}

// Handwork of up to one usual working day.
pub type Sitting = Int where 1 <= it <= 16

// A studio's handwork is shorter, so that it still fits once a test has cut her days to four hours.
type ShortSitting = Int where 1 <= it <= 8

// Generated numbers lean small, so times are drawn in notches, which are scaled up to days.
type Notches = Int where 0 <= it <= 20
type Owner = Int where 0 <= it < 3

pub data StudioStep {
  owner: Owner,
  offset: Notches,
  work: ShortSitting,
  wait: Notches,
  drawn: DrawnStep,
}

fn StudioStep.step(self) -> Step { @drawn.timed(at(monday, 9) + @offset * 7, @work, @wait * 7) }

pub data DrawnDaysOff { stretches: [(Notches, Notches)?; 2] }

pub fn DrawnDaysOff.days_off(self) -> DaysOff {
  off_in_march(
    @stretches.filter_map(drawn => drawn.map(((day, extra)) => (day + 1, day + 1 + extra / 2)))
  )
}

// A crowded studio of three paintings, for a test to generate.
pub data DrawnStudio {
  steps: [StudioStep; 6],
  collections: [Notches; 3],
  arrivals: [Notches?; 3],
  has_odd_hours: Bool,
  days_off: DrawnDaysOff,
  elapsed: Notches,
}

pub fn DrawnStudio.now(self) -> Slot { at(monday, 9) + @elapsed * 5 }

pub fn DrawnStudio.plan(self) -> Plan {
  var hours = Hours { ..Hours.nine_to_five(), days_off: @days_off.days_off() }
  if @has_odd_hours {
    hours.shifts[1] = Shift { is_worked: true, opens: 40, closes: 48 }
    hours.shifts[2] = Shift { is_worked: true, opens: 0, closes: 5 }
  }

  var plan = Plan(hours)
  for owner, days_early in @collections {
    steps = @steps.filter(step => step.owner == owner).map(step => step.step())
    plan.add_painting(Painting {
      ..harbor(steps, collection: at(monday + 20 - days_early, 12)),
      arrival: @arrivals[owner].map(notches => Slot(at(monday, 9) + notches * 7)),
    })
  }

  plan
}
