import ./fixtures { DrawnStudio, at, monday, tuesday, wednesday }
import ./treatments { Treatment }

fn around(others: List<Step>, now: Slot = at(monday, 9)) -> Setting {
  Setting { others, arrival: none, hours: Hours.nine_to_five(), now }
}

test "begun work stays even in a clash, and the rest moves either way" {
  steps = [
    Treatment.examining.step(at(monday, 9)),
    Treatment.sanding.step(at(monday, 10)),
    Treatment.framing.step(at(wednesday, 9)),
  ]
  expect fit(steps, around([Treatment.retouching.step(at(monday, 9))])).map(step => step.start)
    == [at(monday, 9), at(tuesday, 13), at(tuesday, 15)]
}

test "a step takes a gap on the table only if its drying fits there too" {
  (taken_from, expected) = each(
    (at(wednesday, 11, minute: 30), at(monday, 9, minute: 30)),
    (at(wednesday, 11), at(wednesday + 2, 13)),
  )
  others = around([Treatment.gluing.step(taken_from)])
  expect place_after([], Treatment.gluing.step(0), others).start == expected
}

test "a step fits nowhere if no day is long enough, or the table is never free again" {
  long = Step { name: "Retouching", start: 0, work: 17 }
  expect place_after([], long, around([])) fails NoRoom { step: long }
  last_morning = at(slots.day_of(slots.last_slot), 9)
  gluing = Treatment.gluing.step(last_morning)
  expect fit([gluing], around([gluing], now: last_morning - 1)) fails NoRoom { step: gluing }
}

test "a promise is the first working half hour still to come that begins with it ready" {
  (ready, expected) = each<(Int, Slot?)>(
    (at(monday, 16, minute: 30), at(monday, 16, minute: 30)),
    (at(monday, 17), at(tuesday, 9)),
    (at(monday, 9), at(monday, 9, minute: 30)),
    (slots.last_slot, none),
  )
  expect promise(ready, Hours.nine_to_five(), at(monday, 9)) == expected
}

// This looks into the studio every half hour, and shares nothing with the code that it checks.
fn clashes_with(step: Step, other: Step) -> Bool {
  for slot in max(step.start, other.start)..step.start + step.work + step.wait {
    if slot >= other.start + other.work + other.wait { break }
    (is_worked, is_other_worked) = (slot < step.start + step.work, slot < other.start + other.work)
    spoils = is_worked and step.air != :clean and other.is_tacky
    is_spoiled = is_other_worked and other.air != :clean and step.is_tacky
    if is_worked and is_other_worked { return true }
    if step.place == :flat_table and other.place == :flat_table { return true }
    if step.place.room == other.place.room and (spoils or is_spoiled) { return true }
  }

  false
}

test "a fit agrees with trying every half hour in turn" (studio: DrawnStudio) {
  (plan, now) = (studio.plan(), studio.now())
  for index, painting in plan.paintings {
    others = plan.refs().filter(ref => ref.painting != index).map(ref => copy plan.step(ref))
    var expected = copy painting.steps, dry: Int = painting.arrival else 0
    for edit step in expected {
      if step.start > now {
        step.start = max(dry, now + 1)
        while not plan.hours.fits(step.start, step.work)
            or others.any(it => clashes_with(step, it)) {
          step.start += 1
        }
      }

      dry = step.start + step.work + step.wait
    }

    setting = Setting { others, arrival: painting.arrival, hours: plan.hours, now }
    expect fit(painting.steps, setting) == expected and fit(expected, setting) == expected
  }
}
