import ./fixtures {
  DrawnDaysOff, Sitting, at, friday, monday, next_monday, thursday, tuesday, wednesday,
}

const usual = Hours.nine_to_five()

// The glue is dry on Tuesday at 11, and the filler on Tuesday at 8 in the evening.
const mending: List<Step> = [
  Step { name: "Gluing", start: at(monday, 9), work: 4, wait: 48 },
  Step { name: "Filling", start: at(tuesday, 14), work: 4, wait: 8 },
  Step { name: "Sanding", start: at(thursday, 9), work: 2 },
]

fn starts_after_moving(index: Size, start: Slot) -> List<Slot> {
  move(mending, index, start, none, usual).map(step => step.start)
}

test "a move uses up slack before it pushes anything" {
  expect starts_after_moving(0, at(monday, 12))
    == [at(monday, 12), at(tuesday, 14), at(thursday, 9)]
}

test "a push goes just as far as it has to" {
  expect starts_after_moving(0, at(monday, 13))
    == [at(monday, 13), at(tuesday, 15), at(thursday, 9)]
  expect starts_after_moving(0, at(monday, 14))
    == [at(monday, 14), at(wednesday, 9), at(thursday, 9)]
}

test "glue dries over the weekend, and handwork waits for Monday" {
  expect starts_after_moving(0, at(friday, 15))
    == [at(friday, 15), at(next_monday, 9), at(next_monday, 15)]
}

test "a step that's moved into the last one's wait stops at its end, and pulls nothing along" {
  expect starts_after_moving(1, at(monday, 13)) == [at(monday, 9), at(tuesday, 11), at(thursday, 9)]
}

test "handwork that's longer than any working day is refused" {
  long = Step { name: "Retouching", start: at(monday, 9), work: 17 }
  expect settle([long], none, usual) fails NoRoom { step: long }
}

test "a move is refused only once its push would leave the calendar" {
  // The calendar's last day is a Tuesday.
  last_day = slots.day_of(slots.last_slot)
  expect starts_after_moving(1, at(last_day, 10))[1..] == [at(last_day, 10), at(last_day, 16)]
  sanding = mending[2]
  expect starts_after_moving(1, at(last_day, 10, minute: 30)) fails NoRoom { step: sanding }
}

type SlotInMonth = Int where 0 <= it < 30 * 48

// This knows the usual hours by heart, and shares nothing with the code that it checks.
fn is_in_usual_hours(slot: Int) -> Bool { (slot / 48 - monday) % 7 < 5 and 18 <= slot % 48 < 34 }

test "settling agrees with nudging each step half an hour at a time" (
  drawn: List<(SlotInMonth, Sitting, SlotInMonth)>,
  arrives: SlotInMonth?,
  away: DrawnDaysOff,
) {
  days_off = away.days_off()
  arrival = arrives.map(offset => Slot(at(monday, 0) + offset))
  steps = drawn.map(((offset, work, wait)) => Step {
    name: "",
    start: at(monday, 0) + offset,
    work,
    wait,
  })

  var expected = List<Step>(), dry: Int = arrival else 0
  for step in steps {
    var start = max(step.start, dry)
    while not (is_in_usual_hours(start) and is_in_usual_hours(start + step.work - 1))
        or days_off.stretches.any(it => it.first * 48 <= start < it.last * 48 + 48) {
      start += 1
    }

    expected.push(Step { ..step, start })
    dry = start + step.work + step.wait
  }

  expect settle(steps, arrival, Hours { ..usual, days_off }) == expected
}
