// What the tests of the rules share.
import ./hours { Hours }
import ./paintings { Painting }
import ./plan { Plan }
import ./slots { Slot }
import ./steps { Step }

// Days are counted from Monday, March 1, 2027, which is also when a page test's clock starts.
pub const monday = 20_878
pub const tuesday = monday + 1
pub const wednesday = monday + 2
pub const thursday = monday + 3
pub const friday = monday + 4
pub const saturday = monday + 5
pub const next_monday = monday + 7

pub fn at(day: Int, hour: Int, minute: Int = 0) -> Slot { day * 48 + hour * 2 + minute / 30 }

pub fn harbor(steps: List<Step>, collection: Slot = at(monday + 21, 12)) -> Painting {
  Painting { title: "Harbor", nickname: "the harbor scene", picture: :harbor, collection, steps }
}

pub fn portrait(steps: List<Step>, collection: Slot = at(monday + 21, 12)) -> Painting {
  Painting { title: "Portrait", nickname: "the portrait", picture: :portrait, collection, steps }
}

pub fn plan_of(paintings: [Painting]) -> Plan {
  var plan = Plan(Hours.nine_to_five())
  for painting in paintings { plan.add_painting(painting) }
  plan
}
