import ./clashes
import ./fixtures { DrawnStep, Sitting, at, harbor, monday, plan_of, portrait, tuesday, wednesday }

const on_portrait = StepRef { painting: 1, step: 0 }
const two_days = Span { from: at(monday, 0), to: at(wednesday, 0) }

// This is tacky from Monday at 12 until Tuesday at 2.
const varnishing = Step {
  name: "Varnishing",
  start: at(monday, 12),
  work: 4,
  wait: 48,
  is_tacky: true,
}

const sanding = Step { name: "Sanding", start: at(tuesday, 9), work: 4, air: :dusty }

test "sanding can go before the varnish, or once it's dry" {
  plan = plan_of([harbor([varnishing]), portrait([sanding])])
  before = [at(monday, 9), at(monday, 9, minute: 30), at(monday, 10)]
  after = [at(tuesday, 14), at(tuesday, 14, minute: 30), at(tuesday, 15)]
  expect safe_starts(plan, on_portrait, two_days, at(monday, 0)) == before[..] + after
  expect nearest_safe_start(plan, on_portrait, at(monday, 9)) == at(tuesday, 14)
}

test "a start isn't safe if it pushes a later step into a clash" {
  filling = Step { name: "Filling", start: at(monday, 9), work: 1 }
  plan =
    plan_of([harbor([varnishing]), portrait([filling, Step { ..sanding, start: at(monday, 10) }])])
  expect safe_starts(plan, on_portrait, two_days, at(monday, 0)) == [
    at(monday, 9),
    at(monday, 9, minute: 30),
    at(tuesday, 13, minute: 30),
    at(tuesday, 14),
    at(tuesday, 14, minute: 30),
    // From here on, the sanding is pushed to Wednesday.
    at(tuesday, 15),
    at(tuesday, 15, minute: 30),
    at(tuesday, 16),
    at(tuesday, 16, minute: 30),
  ]
}

test "a start isn't safe if it misses the collection, and isn't offered once it has passed" {
  plan = plan_of([harbor([varnishing]), portrait([sanding], collection: at(tuesday, 15))])
  expect nearest_safe_start(plan, on_portrait, at(monday, 9)) == at(monday, 10)
  expect nearest_safe_start(plan, on_portrait, at(monday, 11)) is none
}

test "the nearest safe start is found across a year's wait, or back from a mistyped century" {
  curing = Step { ..varnishing, start: at(monday, 9), wait: 365 * 48 }
  blocked = plan_of([harbor([curing]), portrait([sanding], collection: slots.last_slot)])
  expect nearest_safe_start(blocked, on_portrait, at(monday, 9)) == at(monday + 365, 11)
  strayed = plan_of([harbor([]), portrait([Step { ..sanding, start: at(monday + 36_400, 9) }])])
  expect nearest_safe_start(strayed, on_portrait, at(monday, 9)) == at(monday + 21, 10)
}

// A count of slots that's less than five days.
type InWeek = Int where 0 <= it < 240

test "a start is safe just when going there leaves nothing that moved in a clash" (
  drawn: [(Bool, InWeek, Sitting, InWeek, DrawnStep); 5],
  offset: InWeek,
) {
  var harbor_steps = List<Step>(), portrait_steps = List<Step>()
  for (is_harbor, start, work, wait, rest) in drawn {
    step = rest.timed(at(monday, 0) + start, work, wait)
    if is_harbor { harbor_steps.push(step) } else { portrait_steps.push(step) }
  }

  plan = plan_of([
    harbor(harbor_steps, collection: slots.last_slot),
    portrait(portrait_steps, collection: slots.last_slot),
  ])
  for ref in plan.refs() {
    var after = copy plan
    after.move_step(ref, at(monday, 0) + offset)
    in_clashes = clashes.find(after).flat_map(clash => clash.steps())
    is_troubled = in_clashes.any(other => other == ref or after.step(other) != plan.step(other))
    expect is_safe(plan, ref, after.step(ref).start) == not is_troubled
  }
}
