import messages
import ./rules/fixtures { at, harbor, monday, plan_of, portrait, tuesday }
import ./rules/sample
import ./rules/steps { Step }
import ./rules/treatments { Treatment }

with Intl = messages.English {}

fn sentences(plan: Plan) -> List<Text> { clashes.find(plan).map(clash => sentence(plan, clash)) }

test "times and lengths read as she would say them" {
  expect [0, 1, 18, 24, 25, 29, 48].map(slot => time(slot))
    == ["midnight", "12:30 am", "9 am", "noon", "12:30 pm", "2:30 pm", "midnight"]
  expect [1, 2, 3, 48, 49, 102].map(count => length(count))
    == ["½ hour", "1 hour", "1½ hours", "1 day", "1 day ½ hour", "2 days 3 hours"]
  expect period(Span { from: at(monday, 9), to: at(monday, 12) }, monday)
    == "Mon Mar 1, 9 am to noon"
  expect period(Span { from: at(monday, 9), to: at(tuesday, 9) }, monday)
    == "Mon Mar 1, 9 am to Tue Mar 2, 9 am"
}

test "a date gives its year just when that isn't the present one" (
  slot: slots.Slot,
  today: slots.Day,
) {
  year = slots.date_of(slot / 48).year
  expect moment(slot, today).contains(", {year}, ") == (year != slots.date_of(today).year)
  expect moment(slot, today).replace(", {year}", "") == moment(slot, slot / 48)
}

test "her own names fit into a sentence" {
  expect capitalized("étude") == "Étude" and capitalized("") == ""
  expect uncapitalized("Gluing") == "gluing" and uncapitalized("UV scanning") == "UV scanning"
}

test "the sample has the same three clashes on every day of the week" {
  expect sentences(sample.studio(monday + each(0..7))) == [
    "Sanding the portrait raises dust while the harbor scene is tacky.",
    "Flattening the orchard needs the flat table while the still life is drying on it.",
    "The nocturne won’t be ready until 3 hours after its owner comes for it.",
  ]
}

test "the other clashes have sentences too" {
  varnishing = Step { ..Treatment.varnishing.step(at(monday, 9)), place: :flat_table }
  flattening = Treatment.flattening.step(at(monday, 10))
  expect sentences(plan_of([portrait([flattening]), harbor([varnishing])])) == [
    "Flattening the portrait needs your hands while you’re still varnishing the harbor scene.",
    "Flattening the portrait needs the flat table while you’re varnishing the harbor scene on it.",
    "Flattening the portrait dampens the air while the harbor scene is tacky.",
  ]
}

test "a remedy for one step of a clash never reads like one for the other" {
  names: List<Text> = Treatment.all.map(treatment => copy treatment.label) + ["gluing", "GLUING"]
  step = Treatment.gluing.step(at(monday, 9))
  for one in names {
    for other in names {
      plan =
        plan_of([harbor([Step { ..step, name: one }]), portrait([Step { ..step, name: other }])])
      clash = clashes.find(plan)[0]
      remedies: List<Remedy> = clash.steps()
        .flat_map(ref => [Remedy.move(ref, at(tuesday, 9)), Remedy.relocate(ref, :back_easel)])
      expect Set.of(remedies.map(remedy => offer(plan, clash, remedy, monday).lower_ascii())).size
        == 4
    }
  }
}
