import ./fixtures { DrawnStudio, at, harbor, monday, plan_of, portrait, tuesday }
import ./remedies
import ./treatments { Treatment }

test "a refit that's ready just as its owner comes needs no promise" {
  (collection, promise) = each<(Slot, Slot?)>(
    (at(monday, 10, minute: 30), none),
    (at(monday, 10), at(monday, 10, minute: 30)),
  )
  plan = plan_of([harbor([Treatment.framing.step(at(tuesday, 9))], collection: collection)])
  expect suggest(plan, 0, at(monday, 9)) == Refit { painting: 0, promise }
  expect could_be_in_time(plan, 0, at(monday, 9)) == (promise is none)
}

test "there's no refit if a step fits nowhere, or the calendar ends before any promise" {
  last_morning = at(slots.day_of(slots.last_slot), 9)
  gluing = Treatment.gluing.step(last_morning)
  expect suggest(plan_of([harbor([gluing]), portrait([gluing])]), 0, last_morning - 1) is none
  expect suggest(plan_of([harbor([gluing])]), 0, last_morning - 1) is none
}

test "in any studio, a refit settles its clash, makes no other, and moves only its own new work" (
  studio: DrawnStudio,
) {
  (plan, now) = (studio.plan(), studio.now())
  before = clashes.still_open(plan, now)
  for clash in before {
    for index in candidates(plan, clash, now) {
      refit = suggest(plan, index, now) else panic("every drawn step fits somewhere")
      changed = refit.applied_to(plan, now)
      after = clashes.still_open(changed, now)
      expect not after.has(clash) and after.all(other => before.has(other))
      for ref in plan.refs() {
        if ref.painting != index or plan.step(ref).start <= now {
          expect changed.step(ref) == plan.step(ref)
        }
      }
    }
  }
}

test "in any studio, only a clash between two begun steps has no button" (studio: DrawnStudio) {
  (plan, now) = (studio.plan(), studio.now())
  for clash in clashes.still_open(plan, now) {
    has_button = not remedies.suggest(plan, clash, now).is_empty()
      or candidates(plan, clash, now).any(index => suggest(plan, index, now) is not none)
    expect has_button == (clash.steps().count(ref => plan.step(ref).start <= now) < 2)
  }
}
