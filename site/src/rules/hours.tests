import ./days_off { Stretch }
import ./fixtures { at, friday, monday, next_monday, off_in_march, saturday, tuesday }

const usual = Hours.nine_to_five()

test "handwork may run from opening to closing, and no further" {
  expect usual.fits(at(monday, 9), 16)
  expect not usual.fits(at(monday, 8, minute: 30), 2)
  expect not usual.fits(at(monday, 16, minute: 30), 2)
  expect not usual.fits(at(saturday, 10), 2)
}

test "handwork that won't fit today waits for the next working morning" {
  expect usual.next_start(at(monday, 15), 4) == at(monday, 15)
  expect usual.next_start(at(monday, 15), 5) == at(tuesday, 9)
  expect usual.next_start(at(friday, 16), 4) == at(next_monday, 9)
}

test "with one working day, a missed start waits almost a week" {
  mondays = Hours {
    shifts: List.filled_by(7, day => Shift { is_worked: day == 0, opens: 18, closes: 34 }),
  }

  expect mondays.next_start(at(monday, 9, minute: 30), 16) == at(next_monday, 9)
}

test "nothing fits if it's longer than every day, or past the end of the calendar" {
  expect usual.next_start(at(monday, 9), 17) is none
  expect usual.next_start(slots.last_slot, 1) is none
}

test "a day off isn't worked, even if it has kept an old shift" {
  var hours = Hours { ..usual, days_off: off_in_march([(2, 2)]) }
  hours.kept[tuesday] = usual.shifts[1]
  expect [monday, tuesday, tuesday + 1].map(day => hours.is_working(at(day, 9)))
    == [true, false, true]
  expect hours.next_start(at(monday, 16), 4) == at(tuesday + 1, 9)
}

test "handwork waits out days off, however many weeks they take" {
  fortnights = Hours { ..usual, days_off: off_in_march([(1, 12), (15, 26)]) }
  expect fortnights.next_start(at(monday, 9), 4) == at(monday + 28, 9)
  expect fortnights.next_start(at(monday, 9), 17) is none

  // The calendar's last day is a Tuesday.
  last_day = slots.day_of(slots.last_slot)
  var retired = copy usual
  retired.days_off.add(Stretch { first: monday, last: last_day - 1 })
  expect retired.next_start(at(monday, 9), 4) == at(last_day, 9)
  retired.days_off.add(Stretch { first: last_day, last: last_day })
  expect retired.next_start(at(monday, 9), 4) is none
}
