import ./fixtures { DrawnStudio, at, harbor, monday, plan_of, portrait, wednesday }
import ./sample
import ./treatments { Treatment }

test "each remedy settles its clash, and makes no new one" {
  today = monday + each(0..7)
  plan = sample.studio(today)
  before = clashes.find(plan)
  for clash in before {
    offered = suggest(plan, clash, at(today, 23))
    expect not offered.is_empty()
    for remedy in offered {
      after = clashes.find(remedy.applied_to(plan))
      expect not after.has(clash) and after.all(other => before.has(other))
    }
  }
}

test "work that has begun isn't offered a move" {
  gluing = Treatment.gluing.step(at(monday, 9))
  plan = plan_of([harbor([gluing]), portrait([Treatment.lining.step(at(monday, 11))])])
  clash = clashes.find(plan)[0]
  expect suggest(plan, clash, at(monday, 10, minute: 30))
    == [:move(StepRef { painting: 1, step: 0 }, at(wednesday, 11))]
  expect suggest(plan, clash, at(monday, each(11, 12))) == []
}

test "in any studio, a remedy leaves fewer clashes on her list, and no begun work changed" (
  studio: DrawnStudio,
) {
  (plan, now) = (studio.plan(), studio.now())
  before = clashes.still_open(plan, now)
  for clash in before {
    for remedy in suggest(plan, clash, now) {
      changed = remedy.applied_to(plan)
      after = clashes.still_open(changed, now)
      expect not after.has(clash) and after.all(other => before.has(other))
      expect plan.refs()
        .all(ref => plan.step(ref).start > now or changed.step(ref) == plan.step(ref))
    }
  }
}

test "if the other room is no better for one step, it's offered to the other" {
  sanding = Treatment.sanding.step(at(wednesday, 9))
  retouching = Step { ..Treatment.retouching.step(at(monday, 13)), wait: 96 }
  varnishing = Treatment.varnishing.step(at(monday, 11))
  plan = plan_of([portrait([sanding]), harbor([retouching]), harbor([varnishing])])
  expect suggest(plan, clashes.find(plan)[0], at(monday, 9))[0]
    == :relocate(StepRef { painting: 1, step: 0 }, :back_easel)
}
