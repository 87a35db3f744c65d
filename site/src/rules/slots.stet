// The calendar counts time in slots, which are half hours on the studio's wall clock. Slot 0 began
// at midnight on January 1, 1970.
import time { Date }

pub const per_hour = 2
pub const per_day = 48
pub const per_week = 336

// The calendar ends with the year 2199.
pub const last_slot = 84_006 * per_day - 1

pub type Slot = Int where 0 <= it <= last_slot

pub type Day = Int where 0 <= it <= last_slot / per_day

// A count of slots since midnight, where 48 is the midnight that ends the day.
pub type TimeOfDay = Int where 0 <= it <= per_day

pub fn day_of(slot: Int) -> Int { slot.floor_div(per_day) }

pub fn time_of(slot: Int) -> TimeOfDay { slot.floor_mod(per_day) }

// Monday is 0 and Sunday is 6. Day 0 was a Thursday.
pub fn weekday_of(day: Int) -> Int { (day + 3).floor_mod(7) }

pub fn date_of(day: Int) -> Date { Date.from_day_number(day) }

// Returns none for a date that's off the calendar.
pub fn at(date: Date, time_of_day: TimeOfDay) -> Slot? {
  Slot.of(date.day_number() * per_day + time_of_day)
}

// A stretch of time, which includes `from` and stops just before `to`.
pub data Span { from: Int, to: Int }

pub fn Span.has(self, slot: Int) -> Bool { @from <= slot < @to }

// The time that two spans share, or none if they share none.
pub fn Span.overlap(self, other: Span) -> Span? {
  claim every slot: Int {
    (@has(slot) and other.has(slot)) == (result is some(shared) and shared.has(slot))
  }

  (from, to) = (max(@from, other.from), min(@to, other.to))
  if from < to { Span { from, to } } else { none }
}
