import ./fixtures {
  DrawnDaysOff, DrawnStudio, at, friday, harbor, monday, off_in_march, next_monday, plan_of,
  portrait, saturday, thursday, tuesday, wednesday,
}

const gluing = Step { name: "Gluing", start: at(monday, 9), work: 4, wait: 48 }
const filling = Step { name: "Filling", start: at(tuesday, 11), work: 6 }
const first = StepRef { painting: 0, step: 0 }

fn two_paintings() -> Plan { plan_of([portrait([gluing, filling]), harbor([filling])]) }

fn starts(plan: Plan) -> List<Slot> {
  plan.paintings.flat_map(painting => painting.steps.map(step => step.start))
}

test "a step that lands on another painting's doesn't move it" {
  var plan = two_paintings()
  plan.move_step(first, at(tuesday, 11))
  expect starts(plan) == [at(tuesday, 11), at(wednesday, 13), at(tuesday, 11)]
}

test "a longer wait pushes the next step, and a shorter one doesn't pull it back" {
  var plan = two_paintings()
  plan.set_step(first, Step { ..gluing, wait: 144 })
  expect starts(plan) == [at(monday, 9), at(thursday, 11), at(tuesday, 11)]
  plan.set_step(first, gluing)
  expect starts(plan) == [at(monday, 9), at(thursday, 11), at(tuesday, 11)]
}

test "taking Tuesdays off moves their handwork to Wednesday" {
  var plan = two_paintings(), hours = Hours.nine_to_five()
  hours.shifts[1].is_worked = false
  plan.set_hours(hours)
  expect starts(plan) == [at(monday, 9), at(wednesday, 9), at(wednesday, 9)]
}

test "hours that are too short for a step are refused" {
  var plan = two_paintings(), hours = Hours.nine_to_five()
  for edit shift in hours.shifts { shift.closes = 22 }
  expect plan.set_hours(hours) fails push.NoRoom { step: filling }
  expect plan == two_paintings()
}

type Opening = Int where 0 <= it <= 40

test "through any changes of hours, begun work stays, and later days follow the new week" (
  studio: DrawnStudio,
  weeks: [[(Bool, Opening); 7]; 3],
) {
  var plan = studio.plan()
  for days_later, week in weeks {
    now: Slot = studio.now() + days_later * 48
    var shifts = week.map(((is_worked, opens)) => Shift { is_worked, opens, closes: opens + 8 })
    shifts[3].is_worked = true
    before = copy plan
    plan.set_week(shifts, before.hours.days_off, now)
    expect plan.hours.days_off == before.hours.days_off
    for ref in plan.refs() {
      step = plan.step(ref)
      if before.step(ref).start <= now { expect step == before.step(ref) }
      if step.start / 48 > now / 48 { expect Hours { shifts }.fits(step.start, step.work) }
    }

    expect json.try_decode<Plan>(json.encode(plan)) == plan
  }
}

test "a past day gives up its old shift once its begun work fits a new week" {
  var plan = two_paintings(), shifts = Hours.nine_to_five().shifts
  for day in 0..2 { shifts[day].is_worked = false }
  plan.set_week(shifts, DaysOff(), at(monday, 9))
  expect plan.hours.kept.keys() == [monday]
  expect starts(plan) == [at(monday, 9), at(wednesday, 9), at(wednesday, 9)]
  plan.set_week(Hours.nine_to_five().shifts, DaysOff(), at(tuesday, 9))
  expect plan.hours == Hours.nine_to_five()
}

test "a plan that was saved before days could keep their shifts still reads" {
  saved = json.encode(two_paintings()).replace(`,"kept":[]`, "")
  expect not saved.contains("kept") and json.try_decode<Plan>(saved) == two_paintings()
}

test "reordered steps take over each other's starts, and keep their own waits" {
  framing = Step { name: "Framing", start: at(wednesday, 9), work: 2 }
  var plan = plan_of([portrait([gluing, filling, framing])])
  plan.set_painting(0, portrait(plan.paintings[0].steps_in([2, 0, 1])))
  expect plan.paintings[0].steps == [
    Step { ..framing, start: at(monday, 9) },
    Step { ..gluing, start: at(tuesday, 11) },
    Step { ..filling, start: at(wednesday, 13) },
  ]
}

test "a saved plan reads back, unless it has been edited to break a rule" {
  saved = json.encode(two_paintings())
  expect json.try_decode<Plan>(saved) == two_paintings()
  expect json.try_decode<Plan>(saved.replace(`"wait":48`, `"wait":49`)) is none
  expect json.try_decode<Plan>(saved.replace(`"opens":18`, `"opens":19`)) is none
}

fn Plan.set_arrival(edit self, arrival: Slot?) {
  @set_painting(0, Painting { ..@paintings[0], arrival })
}

test "a later arrival pushes just as far as needed, and an earlier or cleared one moves nothing" {
  var plan = two_paintings()
  arrivals: List<Slot?> = [at(monday, 15, minute: 30), at(monday, 9), none]
  for arrival in arrivals {
    plan.set_arrival(arrival)
    expect starts(plan) == [at(tuesday, 9), at(wednesday, 11), at(tuesday, 11)]
  }
}

test "a step that's moved or typed before the arrival stops there" {
  var plan = two_paintings()
  plan.set_arrival(at(monday, 10))
  plan.move_step(first, at(monday - 7, 9))
  expect plan.step(first).start == at(monday, 10)
  plan.set_step(first, gluing)
  expect plan.step(first).start == at(monday, 10)
}

test "a plan that was saved before there were arrivals has none" {
  saved = json.encode(two_paintings())
  expect not saved.contains("arrival") and json.try_decode<Plan>(saved) == two_paintings()
}

test "a saved plan keeps its arrivals, and is refused if a step comes before one" {
  var plan = two_paintings()
  plan.set_arrival(gluing.start)
  saved = json.encode(plan)
  expect json.try_decode<Plan>(saved) == plan
  edited = saved.replace("\"arrival\":{gluing.start}", "\"arrival\":{gluing.start + 1}")
  expect json.try_decode<Plan>(edited) is none
}

test "a plan that was saved before there were days off has none" {
  saved = json.encode(two_paintings()).replace(`,"days_off":{"stretches":[]}`, "")
  expect not saved.contains("days_off") and json.try_decode<Plan>(saved) == two_paintings()
}

test "a saved plan keeps its days off, and is refused if it has handwork on one" {
  var plan = two_paintings()
  plan.set_hours(Hours { ..plan.hours, days_off: off_in_march([(3, 4)]) })
  saved = json.encode(plan)
  expect json.try_decode<Plan>(saved) == plan
  edited = saved.replace("\"first\":{wednesday}", "\"first\":{tuesday}")
  expect json.try_decode<Plan>(edited) is none
}

fn Plan.take_off(edit self, dates: [(Int, Int)], now: Slot) {
  @set_week(copy @hours.shifts, off_in_march(dates), now)
}

test "a day off pushes its handwork and the later steps, and removing it pulls nothing back" {
  var plan = two_paintings()
  pushed = [at(tuesday, 9), at(wednesday, 11), at(tuesday, 11)]
  plan.take_off([(1, 1)], at(monday, 8, minute: 30))
  expect starts(plan) == pushed
  plan.take_off([], at(monday, 9))
  expect starts(plan) == pushed and plan.hours == Hours.nine_to_five()
}

test "a day can't be taken off once handwork has begun on it, but can while that dries" {
  var plan = two_paintings()
  now = each(at(monday, 9), at(tuesday, 10))
  expect plan.take_off([(1, 5)], now) fails AlreadyBegun { ref: first }
  expect plan == two_paintings()
  plan.take_off([(-6, 0), (2, 5)], now)
  expect starts(plan) == [at(monday, 9), at(next_monday, 9), at(next_monday, 9)]
}

test "a new week and new days off push once, to the first time that both allow" {
  var plan = plan_of([harbor([Step { ..filling, start: at(friday, 9) }])])
  var shifts = Hours.nine_to_five().shifts
  shifts[5].is_worked = true
  plan.set_week(shifts, off_in_march([(5, 5), (8, 12)]), at(monday, 9))
  expect starts(plan) == [at(saturday, 9)]
  plan.set_week(Hours.nine_to_five().shifts, DaysOff(), at(monday, 9))
  expect starts(plan) == [at(next_monday, 9)]
}

test "today keeps its old hours through other days off, but not once it has been one itself" {
  afternoon = Step { ..filling, start: at(monday, 14) }
  var plan = plan_of([portrait([gluing]), harbor([afternoon])])
  var shifts = Hours.nine_to_five().shifts
  shifts[0].closes = 20
  now = at(monday, 10)
  plan.set_week(shifts, DaysOff(), now)
  plan.remove_step(first)
  plan.take_off([(11, 11)], now)
  expect starts(plan) == [at(monday, 14)]
  plan.take_off([(1, 1)], now)
  plan.take_off([], now)
  expect starts(plan) == [at(tuesday, 9)] and plan.hours == Hours { shifts }
}

test "today keeps its old hours through new times for a weekday that she doesn't work" {
  var plan = two_paintings(), shifts = Hours.nine_to_five().shifts
  shifts[0].is_worked = false
  plan.set_week(shifts, DaysOff(), at(monday, 10))
  plan.remove_step(first)
  shifts[0].closes = 20
  plan.set_week(shifts, DaysOff(), at(monday, 10))
  expect plan.hours.shift_on(monday) == Hours.nine_to_five().shifts[0]
  shifts[0].is_worked = true
  plan.set_week(shifts, DaysOff(), at(monday, 10))
  expect plan.hours == Hours { shifts }
}

test "saving the same hours changes nothing, on a later day or with her clock set back" {
  var plan = two_paintings(), shifts = Hours.nine_to_five().shifts
  shifts[0].is_worked = false
  plan.set_week(shifts, DaysOff(), at(monday, 10))
  if each(true, false) { plan.remove_step(first) }
  before = copy plan
  plan.set_week(shifts, DaysOff(), at(each(monday - 1, monday, tuesday), 10))
  expect plan == before
}

test "taking days off agrees with nudging each step half an hour at a time" (
  studio: DrawnStudio,
  away: DrawnDaysOff,
) {
  (before, now, days_off) = (studio.plan(), studio.now(), away.days_off())
  week = Hours { shifts: before.hours.shifts }
  var expected = copy before.paintings, moves_begun_work = false
  for edit painting in expected {
    var dry = 0
    for edit step in painting.steps {
      while step.start < dry
          or days_off.has(step.start / 48)
          or not week.fits(step.start, step.work) {
        if step.start <= now { moves_begun_work = true }
        step.start += 1
      }

      dry = step.start + step.work + step.wait
    }
  }

  var plan = copy before
  if moves_begun_work {
    expect plan.set_week(week.shifts, days_off, now) fails AlreadyBegun { .. }
    expect plan == before
  } else {
    plan.set_week(week.shifts, days_off, now)
    expect plan.paintings == expected and plan.hours == Hours { ..week, days_off }
  }
}
