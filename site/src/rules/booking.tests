import ./clashes
import ./fixtures { at, harbor, holding_the_table, monday, plan_of, portrait, pressing }
import ./treatments { Treatment }

// The harbor scene lies under weights for five weeks, until 11 on a Monday.
fn with_table_taken(collection: Slot) -> Plan {
  plan_of([holding_the_table(monday, 35), portrait([], collection: collection)])
}

test "a new step waits for a safe place, even one that's more than four weeks off" {
  var plan = with_table_taken(at(monday + 60, 12))
  ref = book(edit plan, 1, Treatment.gluing.step(0), at(monday, 9))
  expect plan.step(ref).start == at(monday + 35, 11) and clashes.find(plan).is_empty()
}

test "it waits for that place whatever the collection" {
  collection = each(at(monday + 37, 13), at(monday + 37, 12, minute: 30), at(monday - 7, 12))
  var plan = with_table_taken(collection)
  ref = book(edit plan, 1, Treatment.gluing.step(0), at(monday, 9))
  expect plan.step(ref).start == at(monday + 35, 11)
}

test "a first step waits for its painting to arrive" {
  var plan = plan_of([Painting { ..harbor([]), arrival: at(monday + 5, 12) }])
  ref = book(edit plan, 0, Treatment.gluing.step(0), at(monday, 9))
  expect plan.step(ref).start == at(monday + 7, 9)
}

test "a whole course waits for the table too, however far off its collection is" {
  var plan = with_table_taken(at(monday, 12))
  take_in(edit plan, portrait([], collection: slots.last_slot), :reline, at(monday, 9))
  expect plan.paintings[2].steps.map(step => (step.name, step.start)) == [
    ("Consolidating", at(monday + 35, 11)),
    ("Flattening", at(monday + 36, 9)),
    ("Lining", at(monday + 37, 11)),
    ("Framing", at(monday + 39, 15)),
  ]
}

test "a course waits behind a century and a half of bookings for the table" {
  var plan = plan_of([harbor(List.filled(150, pressing(at(monday, 9), 364 * 48 - 4)))])
  take_in(edit plan, portrait([]), :mend, at(monday, 9))
  expect plan.paintings[1].steps[0].start == at(monday + 150 * 364, 9)
}
