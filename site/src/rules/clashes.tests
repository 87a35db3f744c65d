import ./fixtures {
  DrawnStudio, at, friday, harbor, monday, next_monday, plan_of, portrait, tuesday,
}

const on_harbor = StepRef { painting: 0, step: 0 }
const on_portrait = StepRef { painting: 1, step: 0 }

// Both of these are dry on Monday at 11.
const varnishing = Step {
  name: "Varnishing",
  start: at(friday, 9),
  work: 4,
  wait: 144,
  is_tacky: true,
}

const gluing = Step { name: "Gluing", start: at(friday, 9), work: 4, wait: 144, place: :flat_table }

const sanding = Step { name: "Sanding", start: at(next_monday, 10), work: 4, air: :dusty }
const last_hour = Span { from: at(next_monday, 10), to: at(next_monday, 11) }

fn clashes_of(harbor_step: Step, portrait_step: Step) -> List<Clash> {
  find(plan_of([harbor([harbor_step]), portrait([portrait_step])]))
}

fn threat(hazard: Hazard, span: Span) -> Clash {
  Clash { cause: on_portrait, trouble: :endangers(hazard, on_harbor), span }
}

test "dust and damp endanger varnish anywhere in the same room, until it's dry" {
  expect clashes_of(varnishing, sanding) == [threat(:dust, last_hour)]
  expect clashes_of(varnishing, Step { ..sanding, place: :flat_table })
    == [threat(:dust, last_hour)]
  expect clashes_of(varnishing, Step { ..sanding, air: :damp }) == [threat(:damp, last_hour)]
  expect clashes_of(varnishing, Step { ..sanding, place: :back_easel }) == []
  expect clashes_of(varnishing, Step { ..sanding, start: at(next_monday, 11) }) == []
  expect clashes_of(gluing, sanding) == []
}

test "dust stops when the handwork does" {
  expect clashes_of(varnishing, Step { ..sanding, start: at(monday, 9), wait: 500 }) == []
}

test "a glued tear keeps the table through the weekend" {
  expect clashes_of(gluing, Step { ..gluing, start: at(next_monday, 10) })
    == [threat(:flat_table, last_hour)]
}

test "two steps that start together clash once for each thing that they both want" {
  expect clashes_of(gluing, gluing)
    == [threat(:hands, gluing.handwork()), threat(:flat_table, gluing.booking())]
}

test "a painting is late only if it's still drying when it's collected" {
  expect find(plan_of([harbor([varnishing], collection: at(next_monday, 11))])) == []
  expect find(plan_of([harbor([varnishing], collection: at(next_monday, 10))]))
    == [Clash { cause: on_harbor, trouble: :late, span: last_hour }]
  expect find(plan_of([harbor([varnishing, sanding], collection: at(tuesday, 9))])).size == 1
  expect find(plan_of([harbor([], collection: 0)])) == []
}

test "a clash is open until its last half hour has passed" {
  plan = plan_of([harbor([varnishing]), portrait([sanding])])
  expect still_open(plan, at(next_monday, 10, minute: 30)) == [threat(:dust, last_hour)]
  expect still_open(plan, at(next_monday, 11)) == []
}

test "no clash is counted twice, even from its other side" (studio: DrawnStudio) {
  listed = still_open(studio.plan(), studio.now())
  for clash in listed {
    expect listed.count(other => other == clash) == 1
    if clash.trouble is :endangers(hazard, victim) and hazard is :hands | :flat_table {
      expect not listed.has(Clash {
        ..clash,
        cause: victim,
        trouble: :endangers(hazard, clash.cause),
      })
    }
  }
}
