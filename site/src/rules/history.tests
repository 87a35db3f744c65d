import ./fixtures { harbor, plan_of }

type Version = Int where 0 <= it < 4
type Action = change(Version) | undo | redo

fn version(number: Slot) -> Plan { plan_of([harbor([], collection: number)]) }

test "the history agrees with a plain list of plans and a place in it" (actions: List<Action>) {
  var history = History(), plan = version(0)
  var timeline: List<Version> = [0], place = 0
  for action in actions {
    match action {
      :change(number) => {
        if history.record(plan, version(number)) { plan = version(number) }
        if number != timeline[place] {
          timeline.truncate(place + 1)
          timeline.push(number)
          place += 1
        }
      }
      :undo => {
        plan = history.undo(plan) else plan
        place = max(place - 1, 0)
      }
      :redo => {
        plan = history.redo(plan) else plan
        place = min(place + 1, timeline.size - 1)
      }
    }

    expect plan == version(timeline[place])
    expect history.can_undo() == (place > 0) and history.can_redo() == (place + 1 < timeline.size)
  }
}

test "the last thousand changes can be undone" {
  var history = History(), plan = version(1001)
  for number in 0..1001 { expect history.record(version(number), version(number + 1)) }
  while history.undo(plan) is some(earlier) { plan = earlier }
  expect plan == version(1)
}
