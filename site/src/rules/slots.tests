import ./fixtures { monday, saturday }

fn date(text: Str) -> Date { Date.parse(text) else panic("not a date") }

expect date_of(monday) == date("2027-03-01")
expect weekday_of(monday) == 0 and weekday_of(saturday) == 5

test "the calendar runs from 1970 to 2199" {
  expect at(date("1969-12-31"), 47) is none
  expect at(date("1970-01-01"), 0) == 0
  expect at(date("2199-12-31"), 47) == last_slot
  expect at(date("2200-01-01"), 0) is none
}

test "a slot agrees with its date" (slot: Slot) {
  day = day_of(slot)
  expect at(date_of(day), time_of(slot)) == slot
  expect weekday_of(day) == date_of(day).weekday() - 1
}

test "spans that only touch don't overlap" {
  expect Span { from: 1, to: 4 }.overlap(Span { from: 4, to: 9 }) is none
  expect Span { from: 1, to: 5 }.overlap(Span { from: 4, to: 9 }) == Span { from: 4, to: 5 }
}
