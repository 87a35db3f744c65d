import json
import ./fixtures {
  DrawnDaysOff, DrawnStudio, at, filling, friday, gluing, harbor, monday, next_monday, off_in_march,
  plan_of, portrait, saturday, starts, tuesday, two_paintings, wednesday,
}
import ./steps { Step }

const first = StepRef { painting: 0, step: 0 }

test "taking Tuesdays off moves their handwork to Wednesday" {
  var plan = two_paintings(), hours = Hours.nine_to_five()
  hours.shifts[1].is_worked = false
  push_work_into(edit plan, hours)
  expect starts(plan) == [at(monday, 9), at(wednesday, 9), at(wednesday, 9)]
}

test "hours that are too short for a step are refused" {
  var plan = two_paintings(), hours = Hours.nine_to_five()
  for edit shift in hours.shifts { shift.closes = 22 }
  expect push_work_into(edit plan, hours) fails push.NoRoom { step: filling }
  expect plan == two_paintings()
}

type Opening = Int where 0 <= it <= 40

test "through any changes of hours, begun work stays, and later days follow the new week" (
  studio: DrawnStudio,
  weeks: [[(Bool, Opening); 7]; 3],
) {
  var plan = studio.plan()
  for days_later, week in weeks {
    now: Slot = studio.now() + days_later * 48
    var shifts = week.map(((is_worked, opens)) => Shift { is_worked, opens, closes: opens + 8 })
    shifts[3].is_worked = true
    before = copy plan
    set_week_and_days_off(edit plan, shifts, before.hours.days_off, now)
    expect plan.hours.days_off == before.hours.days_off
    for ref in plan.refs() {
      step = plan.step(ref)
      if before.step(ref).start <= now { expect step == before.step(ref) }
      if step.start / 48 > now / 48 { expect Hours { shifts }.fits(step.start, step.work) }
    }

    expect json.try_decode<Plan>(json.encode(plan)) == plan
  }
}

test "a past day gives up its old shift once its begun work fits a new week" {
  var plan = two_paintings(), shifts = Hours.nine_to_five().shifts
  for day in 0..2 { shifts[day].is_worked = false }
  set_week_and_days_off(edit plan, shifts, DaysOff(), at(monday, 9))
  expect plan.hours.kept.keys() == [monday]
  expect starts(plan) == [at(monday, 9), at(wednesday, 9), at(wednesday, 9)]
  set_week_and_days_off(edit plan, Hours.nine_to_five().shifts, DaysOff(), at(tuesday, 9))
  expect plan.hours == Hours.nine_to_five()
}

fn take_off(edit plan: Plan, dates: [(Int, Int)], now: Slot) {
  set_week_and_days_off(edit plan, copy plan.hours.shifts, off_in_march(dates), now)
}

test "a day off pushes its handwork and the later steps, and removing it pulls nothing back" {
  var plan = two_paintings()
  pushed = [at(tuesday, 9), at(wednesday, 11), at(tuesday, 11)]
  take_off(edit plan, [(1, 1)], at(monday, 8, minute: 30))
  expect starts(plan) == pushed
  take_off(edit plan, [], at(monday, 9))
  expect starts(plan) == pushed and plan.hours == Hours.nine_to_five()
}

test "a day can't be taken off once handwork has begun on it, but can while that dries" {
  var plan = two_paintings()
  now = each(at(monday, 9), at(tuesday, 10))
  expect take_off(edit plan, [(1, 5)], now) fails AlreadyBegun { ref: first }
  expect plan == two_paintings()
  take_off(edit plan, [(-6, 0), (2, 5)], now)
  expect starts(plan) == [at(monday, 9), at(next_monday, 9), at(next_monday, 9)]
}

test "a new week and new days off push once, to the first time that both allow" {
  var plan = plan_of([harbor([Step { ..filling, start: at(friday, 9) }])])
  var shifts = Hours.nine_to_five().shifts
  shifts[5].is_worked = true
  set_week_and_days_off(edit plan, shifts, off_in_march([(5, 5), (8, 12)]), at(monday, 9))
  expect starts(plan) == [at(saturday, 9)]
  set_week_and_days_off(edit plan, Hours.nine_to_five().shifts, DaysOff(), at(monday, 9))
  expect starts(plan) == [at(next_monday, 9)]
}

test "today keeps its old hours through other days off, but not once it has been one itself" {
  afternoon = Step { ..filling, start: at(monday, 14) }
  var plan = plan_of([portrait([gluing]), harbor([afternoon])])
  var shifts = Hours.nine_to_five().shifts
  shifts[0].closes = 20
  now = at(monday, 10)
  set_week_and_days_off(edit plan, shifts, DaysOff(), now)
  plan.remove_step(first)
  take_off(edit plan, [(11, 11)], now)
  expect starts(plan) == [at(monday, 14)]
  take_off(edit plan, [(1, 1)], now)
  take_off(edit plan, [], now)
  expect starts(plan) == [at(tuesday, 9)] and plan.hours == Hours { shifts }
}

test "today keeps its old hours through new times for a weekday that she doesn't work" {
  var plan = two_paintings(), shifts = Hours.nine_to_five().shifts
  shifts[0].is_worked = false
  set_week_and_days_off(edit plan, shifts, DaysOff(), at(monday, 10))
  plan.remove_step(first)
  shifts[0].closes = 20
  set_week_and_days_off(edit plan, shifts, DaysOff(), at(monday, 10))
  expect plan.hours.shift_on(monday) == Hours.nine_to_five().shifts[0]
  shifts[0].is_worked = true
  set_week_and_days_off(edit plan, shifts, DaysOff(), at(monday, 10))
  expect plan.hours == Hours { shifts }
}

test "saving the same hours changes nothing, on a later day or with her clock set back" {
  var plan = two_paintings(), shifts = Hours.nine_to_five().shifts
  shifts[0].is_worked = false
  set_week_and_days_off(edit plan, shifts, DaysOff(), at(monday, 10))
  if each(true, false) { plan.remove_step(first) }
  before = copy plan
  set_week_and_days_off(edit plan, shifts, DaysOff(), at(each(monday - 1, monday, tuesday), 10))
  expect plan == before
}

test "taking days off agrees with nudging each step half an hour at a time" (
  studio: DrawnStudio,
  away: DrawnDaysOff,
) {
  (before, now, days_off) = (studio.plan(), studio.now(), away.days_off())
  week = Hours { shifts: before.hours.shifts }
  var expected = copy before.paintings, moves_begun_work = false
  for edit painting in expected {
    var dry = 0
    for edit step in painting.steps {
      while step.start < dry
          or days_off.has(step.start / 48)
          or not week.fits(step.start, step.work) {
        if step.start <= now { moves_begun_work = true }
        step.start += 1
      }

      dry = step.start + step.work + step.wait
    }
  }

  var plan = copy before
  if moves_begun_work {
    expect set_week_and_days_off(edit plan, week.shifts, days_off, now) fails AlreadyBegun { .. }
    expect plan == before
  } else {
    set_week_and_days_off(edit plan, week.shifts, days_off, now)
    expect plan.paintings == expected and plan.hours == Hours { ..week, days_off }
  }
}
