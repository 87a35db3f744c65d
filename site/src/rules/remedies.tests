import ./fixtures { at, harbor, monday, plan_of, portrait, wednesday }
import ./sample
import ./treatments { Treatment }

test "each remedy settles its clash, and makes no new one" {
  today = monday + each(0..7)
  plan = sample.studio(today)
  before = clashes.find(plan)
  for clash in before {
    offered = suggest(plan, clash, at(today, 23))
    expect not offered.is_empty()
    for remedy in offered {
      after = clashes.find(remedy.applied_to(plan))
      expect not after.has(clash) and after.all(other => before.has(other))
    }
  }
}

test "work that has begun isn't offered a move" {
  gluing = Treatment.gluing.step(at(monday, 9))
  plan = plan_of([harbor([gluing]), portrait([Treatment.lining.step(at(monday, 11))])])
  clash = clashes.find(plan)[0]
  expect suggest(plan, clash, at(monday, 11))
    == [:move(StepRef { painting: 1, step: 0 }, at(wednesday, 11))]
  expect suggest(plan, clash, at(monday, 12)) == []
}
