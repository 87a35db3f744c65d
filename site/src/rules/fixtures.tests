// What the tests of the rules share.
import ./slots { Slot }

// Days are counted from Monday, March 1, 2027, which is also when a page test's clock starts.
pub const monday = 20_878
pub const tuesday = monday + 1
pub const wednesday = monday + 2
pub const thursday = monday + 3
pub const friday = monday + 4
pub const saturday = monday + 5
pub const next_monday = monday + 7

pub fn at(day: Int, hour: Int, minute: Int = 0) -> Slot { day * 48 + hour * 2 + minute / 30 }
