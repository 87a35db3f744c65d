import ./fixtures {
  at, filling, gluing, monday, off_in_march, plan_of, portrait, starts, thursday, tuesday,
  two_paintings, wednesday,
}

const first = StepRef { painting: 0, step: 0 }

test "a step that lands on another painting's doesn't move it" {
  var plan = two_paintings()
  plan.move_step(first, at(tuesday, 11))
  expect starts(plan) == [at(tuesday, 11), at(wednesday, 13), at(tuesday, 11)]
}

test "a longer wait pushes the next step, and a shorter one doesn't pull it back" {
  var plan = two_paintings()
  plan.set_step(first, Step { ..gluing, wait: 144 })
  expect starts(plan) == [at(monday, 9), at(thursday, 11), at(tuesday, 11)]
  plan.set_step(first, gluing)
  expect starts(plan) == [at(monday, 9), at(thursday, 11), at(tuesday, 11)]
}

test "a plan that was saved before days could keep their shifts still reads" {
  saved = json.encode(two_paintings()).replace(`,"kept":[]`, "")
  expect not saved.contains("kept") and json.try_decode<Plan>(saved) == two_paintings()
}

test "reordered steps take over each other's starts, and keep their own waits" {
  framing = Step { name: "Framing", start: at(wednesday, 9), work: 2 }
  var plan = plan_of([portrait([gluing, filling, framing])])
  plan.set_painting(0, portrait(plan.paintings[0].steps_in([2, 0, 1])))
  expect plan.paintings[0].steps == [
    Step { ..framing, start: at(monday, 9) },
    Step { ..gluing, start: at(tuesday, 11) },
    Step { ..filling, start: at(wednesday, 13) },
  ]
}

test "a saved plan reads back, unless it has been edited to break a rule" {
  saved = json.encode(two_paintings())
  expect json.try_decode<Plan>(saved) == two_paintings()
  expect json.try_decode<Plan>(saved.replace(`"wait":48`, `"wait":49`)) is none
  expect json.try_decode<Plan>(saved.replace(`"opens":18`, `"opens":19`)) is none
}

fn Plan.set_arrival(edit self, arrival: Slot?) {
  @set_painting(0, Painting { ..@paintings[0], arrival })
}

test "a later arrival pushes just as far as needed, and an earlier or cleared one moves nothing" {
  var plan = two_paintings()
  arrivals: List<Slot?> = [at(monday, 15, minute: 30), at(monday, 9), none]
  for arrival in arrivals {
    plan.set_arrival(arrival)
    expect starts(plan) == [at(tuesday, 9), at(wednesday, 11), at(tuesday, 11)]
  }
}

test "a step that's moved or typed before the arrival stops there" {
  var plan = two_paintings()
  plan.set_arrival(at(monday, 10))
  plan.move_step(first, at(monday - 7, 9))
  expect plan.step(first).start == at(monday, 10)
  plan.set_step(first, gluing)
  expect plan.step(first).start == at(monday, 10)
}

test "a plan that was saved before there were arrivals has none" {
  saved = json.encode(two_paintings())
  expect not saved.contains("arrival") and json.try_decode<Plan>(saved) == two_paintings()
}

test "a saved plan keeps its arrivals, and is refused if a step comes before one" {
  var plan = two_paintings()
  plan.set_arrival(gluing.start)
  saved = json.encode(plan)
  expect json.try_decode<Plan>(saved) == plan
  edited = saved.replace("\"arrival\":{gluing.start}", "\"arrival\":{gluing.start + 1}")
  expect json.try_decode<Plan>(edited) is none
}

test "a plan that was saved before there were days off has none" {
  saved = json.encode(two_paintings()).replace(`,"days_off":{"stretches":[]}`, "")
  expect not saved.contains("days_off") and json.try_decode<Plan>(saved) == two_paintings()
}

test "a saved plan keeps its days off, and is refused if it has handwork on one" {
  var plan = Plan(Hours { ..Hours.nine_to_five(), days_off: off_in_march([(3, 4)]) })
  for painting in two_paintings().paintings { plan.add_painting(painting) }
  saved = json.encode(plan)
  expect json.try_decode<Plan>(saved) == plan
  edited = saved.replace("\"first\":{wednesday}", "\"first\":{tuesday}")
  expect json.try_decode<Plan>(edited) is none
}
