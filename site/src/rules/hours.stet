// The conservator's working week and days off, and where a piece of handwork fits among them.
import json { Json }
import ./days_off { DaysOff }
import ./slots { Day, Slot, TimeOfDay }
import ./steps { Work }

// A shift that isn't worked keeps its times, so that they're still there if she goes back to it.
pub data Shift { is_worked: Bool, opens: TimeOfDay, closes: TimeOfDay } where opens < closes
pub Shift is Json

// There's a shift for each day of the week, beginning with Monday.
pub data Hours {
  shifts: List<Shift>,
  // Days that she worked before her week changed, with the shift that each had.
  kept: Map<Day, Shift> = Map(),
  days_off: DaysOff = DaysOff(),
} where shifts.size == 7

pub Hours is Json

pub fn Hours.nine_to_five() -> Hours {
  Hours { shifts: List.filled_by(7, day => Shift { is_worked: day < 5, opens: 18, closes: 34 }) }
}

pub fn Hours.shift_on(self, day: Int) -> Shift {
  // A day off is off whatever her week is, and changes no other day.
  claim if @days_off.has(day) { not result.is_worked } else { result == @usual_shift_on(day) }

  usual = @usual_shift_on(day)
  if @days_off.has(day) { Shift { ..usual, is_worked: false } } else { usual }
}

// The shift that a day has unless she takes it off.
pub fn Hours.usual_shift_on(self, day: Int) -> Shift {
  if Day.of(day) is some(known) and @kept.get(known) is some(shift) { return shift }
  @shifts[slots.weekday_of(day)]
}

// The slot from which every week is like the last.
pub spec fn Hours.regular_from(self) -> Int {
  max(
    @kept_until(),
    if @days_off.stretches.last() is some(last) { (last.last + 1) * slots.per_day } else { 0 },
  )
}

// The end of the last day that has kept an old shift.
pub fn Hours.kept_until(self) -> Int {
  claim result >= 0 and every day, _ in @kept { (day + 1) * slots.per_day <= result }
  claim result == 0 or any day, _ in @kept { (day + 1) * slots.per_day == result }

  if @kept.keys().max() is some(last) { (last + 1) * slots.per_day } else { 0 }
}

pub fn Hours.longest_shift(self) -> Int {
  claim every shift in @shifts { not shift.is_worked or shift.closes - shift.opens <= result }
  claim result == 0
    or any shift in @shifts { shift.is_worked and shift.closes - shift.opens == result }

  @shifts.filter(shift => shift.is_worked).map(shift => shift.closes - shift.opens).max() else 0
}

pub fn Hours.is_working(self, slot: Int) -> Bool {
  claim if @days_off.has(slots.day_of(slot)) { not result }

  shift = @shift_on(slots.day_of(slot))
  shift.is_worked and shift.opens <= slots.time_of(slot) < shift.closes
}

// Handwork is done in one sitting, since half a coat of varnish can't be left for the morning.
pub fn Hours.fits(self, start: Slot, length: Work) -> Bool {
  claim if result {
    every slot in start..start + length { @is_working(slot) }
  }

  claim if result { slots.time_of(start) + length <= slots.per_day }

  // Nothing is turned away that begins and ends within one day's working hours.
  claim if 0 < length <= slots.per_day - slots.time_of(start) {
    result == (@is_working(start) and @is_working(start + length - 1))
  }

  @usually_fits(start, length) and not @days_off.has(slots.day_of(start))
}

fn Hours.usually_fits(self, start: Slot, length: Work) -> Bool {
  shift = @usual_shift_on(slots.day_of(start))
  begins = slots.time_of(start)
  shift.is_worked and shift.opens <= begins and begins + length <= shift.closes
}

// The first start from `from` on at which the handwork fits.
pub fn Hours.next_start(self, from: Int, length: Work) -> Slot? {
  claim if result is some(start) {
    start >= from and @fits(start, length) and every sooner: Slot {
      if from <= sooner < start { not @fits(sooner, length) }
    }
  }

  claim if result is none {
    every start: Slot {
      if start >= from { not @fits(start, length) }
    }
  }

  // A stretch of days off is crossed in one hop, however long it is.
  var earliest = from
  loop {
    invariant earliest >= from and every sooner: Slot {
      if from <= sooner < earliest { not @fits(sooner, length) }
    }

    start = try @next_usual_start(earliest, length)
    away = @days_off.stretches.first_where(it => it.has(slots.day_of(start))) else return start
    earliest = (away.last + 1) * slots.per_day
  }
}

// The same, as if she had no days off. The search gives up after one regular week.
fn Hours.next_usual_start(self, from: Int, length: Work) -> Slot? {
  claim if result is some(start) {
    start >= from and @usually_fits(start, length) and every sooner: Slot {
      if from <= sooner < start { not @usually_fits(sooner, length) }
    }
  }

  // Giving up then misses nothing.
  claim if result is none {
    every start: Slot {
      if start >= from { not @usually_fits(start, length) }
    }
  }

  regular = max(from, @kept_until())
  for slot in from..regular + slots.per_week {
    if Slot.of(slot) is some(start) and @usually_fits(start, length) { return start }
  }

  prove every start: Slot {
    if from <= start { not @usually_fits(start, length) }
  } by {
    if start >= regular {
      weeks_are_alike(self, start, regular + (start - regular) % slots.per_week, length)
    }
  }

  none
}

proof fn weeks_are_alike(hours: Hours, one: Slot, other: Slot, length: Work) {
  require (one - other) % slots.per_week == 0 and min(one, other) >= hours.kept_until()
  claim hours.usually_fits(one, length) == hours.usually_fits(other, length)
}

// Handwork that's no longer than her longest day fits somewhere in every regular week.
pub proof fn fits_every_week(hours: Hours, from: Slot, length: Work) {
  require length <= hours.longest_shift() and from + 8 * slots.per_day <= slots.last_slot
  require from >= hours.regular_from()
  claim any start: Slot {
    from <= start < from + 8 * slots.per_day and hours.fits(start, length)
  }

  if hours.shifts.find_where(shift => shift.is_worked and shift.closes - shift.opens >= length)
      is some(weekday) {
    tomorrow = slots.day_of(from) + 1
    day = tomorrow + (weekday - slots.weekday_of(tomorrow)).floor_mod(7)
    prove hours.fits(day * slots.per_day + hours.shifts[weekday].opens, length)
  }
}
