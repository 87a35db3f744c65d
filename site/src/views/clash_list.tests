import test_tabs { BrowserTab, css, open_tab, wait }
import ../helpers {
  clash_sentences, clock_at, drawn_at, dust_clash, late_clash, offers, open_with, saved_plan,
  saved_starts, strip_says, table_clash,
}
import ../rules/fixtures {
  at, friday, harbor, holding_the_table, monday, plan_of, portrait, thursday, tuesday, wednesday,
}
import ../rules/sample
import ../rules/steps { Step }
import ../rules/treatments { Treatment }

with test_tabs

test "each clash has a sentence and a time" {
  tab = open_tab("/")
  expect tab.is_visible("3 things to sort out")
  expect clash_sentences(tab) == [dust_clash, table_clash, late_clash]
  expect tab.texts(css(".clashes small"))
    == ["Tue Mar 2, 1 pm to 3 pm", "Wed Mar 3, 11 am to Thu Mar 4, 1 pm", "Fri Mar 5, 2 pm to 5 pm"]
}

test "a clash is marked on both paintings, and on what they're sharing" {
  tab = open_tab("/")
  expect List.filled_by(6, i => tab.texts(css("#track-{i} .pin")).join(","))
    == ["1", "1", "2", "2", "3", ""]
  for row in ["#track-0", "#track-1", "#lane-back_air"] {
    expect drawn_at(tab, "{row} .clash-mark") == (224 + 18 + 4 * 24, 48)
  }

  expect drawn_at(tab, "#lane-flat_table .clash-mark") == (2 * 224 + 18 + 48, 224 + 48)
  expect tab.count(css(".lane .clash-mark")) == 2
}

test "the lanes show who has booked her hands, the table and the air" {
  tab = open_tab("/")
  lanes = ["hands", "flat_table", "front_air", "back_air"]
  expect lanes.map(lane => tab.count(css("#lane-{lane} .working"))) == [25, 4, 6, 5]
  expect lanes.map(lane => tab.count(css("#lane-{lane} .waiting"))) == [0, 4, 4, 4]
  expect drawn_at(tab, "#lane-flat_table .waiting.paint-lemons") == (2 * 224 + 18 + 48, 2 * 224)
}

test "a clash stays until it's over" {
  set_time_limit(120s)
  tab = open_tab("/")
  wait(29h + 45m)
  expect clash_sentences(tab) == [dust_clash, table_clash, late_clash]
  wait(20m)
  expect clash_sentences(tab) == [table_clash, late_clash]
}

test "taking the remedies leaves the studio calm, and a double click takes only one" {
  tab = open_tab("/")
  tab.double_click("Do the sanding in the front room")
  expect clash_sentences(tab) == [table_clash, late_clash]
  tab.click("Move framing to Fri Mar 5, 1 pm")
  tab.click("Move flattening to Fri Mar 5, 2 pm")
  expect tab.is_visible("All is calm") and tab.count(css(".clash-mark")) == 0
}

test "last week's clash doesn't disturb the calm, or hide one that's still to come" {
  varnished_twice = harbor([monday - 7, monday].map(day => Treatment.varnishing.step(at(day, 10))))
  sanded_twice = portrait([tuesday - 7, tuesday].map(day => Step {
    ..Treatment.sanding.step(at(day, 10)),
    place: :back_easel,
  }))

  tab = open_with(plan_of([varnished_twice, sanded_twice]))
  expect tab.texts(css(".clashes :is(h2, p, small)"))
    == ["1 thing to sort out", dust_clash, "Tue Mar 2, 10 am to noon"]
  tab.click("Do the sanding in the front room")
  expect tab.texts(css(".clashes h2")) == ["All is calm"]
}

test "late work that has all begun is offered only a promise" {
  last_friday = monday - 3
  tab = open_with(plan_of([
    harbor(
      [Step { ..Treatment.gluing.step(at(last_friday, 9)), wait: 240 }],
      collection: at(tuesday, 12),
    ),
  ]))
  expect clash_sentences(tab)
    == ["The harbor scene won’t be ready until 23 hours after its owner comes for it."]
  expect offers(tab) == ["Promise the harbor scene for Wed Mar 3, 11 am"]
}

test "when two paintings are to be glued, the remedy says which one it moves" {
  // The portrait's gluing is wedged between its cleaning and its collection.
  cleaning = Step { ..Treatment.cleaning.step(at(monday, 9)), wait: 52 }
  tab = open_with(plan_of([
    harbor([Treatment.gluing.step(at(tuesday, 9))]),
    portrait([cleaning, Treatment.gluing.step(at(tuesday, 13))], collection: at(tuesday + 2, 15)),
  ]))
  expect tab.texts(css(".remedies button"))
    == ["Move gluing of the harbor scene to Thu Mar 4, 3 pm"]

  // The longest of nicknames still fits a phone.
  tab.click("Edit Harbor")
  tab.type("What you call it", "the harbor scene with the fishing boats")
  tab.click("Save")
  tab.resize(360, 740)
  expect not tab.overflows_horizontally(css(".clashes li"))
}

test "behind a long wait, she's offered the safe place, and isn't told that there's none" {
  tab = open_with(plan_of([
    holding_the_table(monday - 3, 40),
    portrait([Treatment.lining.step(at(tuesday, 9))], collection: at(monday + 60, 12)),
  ]))
  offered = tab.texts(css(".remedies button"))
  tab.click("Lining the portrait")
  expect strip_says(tab).ends_with("Nowhere in these weeks is safe, but Wed Apr 7, 11 am is.")
  expect offered == ["Move lining to Wed Apr 7, 11 am"]
}

const could_make_way = "It could be in time if other work made way."

fn with_only_the_nocturne_late() -> BrowserTab {
  var paintings = copy sample.studio(monday).paintings
  paintings[1].steps[1].place = :front_easel
  paintings[3].steps[1].start = at(friday, 13)
  open_with(plan_of(paintings))
}

test "a lateness with no remedy offers a refit, and fitting again leaves nothing more to undo" {
  tab = open_tab("/")
  tab.click("Do the sanding in the front room")
  tab.click("Move flattening to Fri Mar 5, 1 pm")
  before = saved_plan(tab)
  expect offers(tab) == ["Refit the nocturne"]
  tab.click("Refit the nocturne")
  expect saved_starts(tab, 4) == [at(tuesday, 15), at(wednesday, 11), at(thursday, 15)]
  expect strip_says(tab) == "The nocturne will be ready by Thu Mar 4, 4 pm, and 3 steps moved."
  expect tab.is_visible("All is calm")
  for target in ["Edit Moon over the Weir", "Fit it in", "Undo"] { tab.click(target) }
  expect saved_plan(tab) == before
}

test "a promise moves the collection too, and one undo puts both back"
    with Clock = clock_at(thursday, 9h) {
  tab = with_only_the_nocturne_late()
  before = saved_plan(tab)
  expect offers(tab) == ["Promise the nocturne for Fri Mar 5, 4 pm", could_make_way]
  tab.click("Promise the nocturne for Fri Mar 5, 4 pm")
  var expected = copy before.paintings
  expected[4].steps[2].start = at(friday, 15)
  expected[4].collection = at(friday, 16)
  expect saved_plan(tab).paintings == expected
  expect strip_says(tab)
    == "The nocturne will be ready by Fri Mar 5, 4 pm, and 1 step moved. It’s now due Fri Mar 5, 4 pm."
  tab.click("Undo")
  expect saved_plan(tab) == before
}

test "a promise follows the clock, until it has no step left to move"
    with Clock = clock_at(friday, 12h + 59m) {
  tab = with_only_the_nocturne_late()
  starts = saved_starts(tab, 4)
  expect offers(tab) == ["Promise the nocturne for Fri Mar 5, 4 pm", could_make_way]
  wait(2m)
  expect offers(tab) == ["Promise the nocturne for Fri Mar 5, 4 pm"]
  wait(3h)
  tab.click("Promise the nocturne for Mon Mar 8, 9 am")
  expect saved_starts(tab, 4) == starts and tab.is_visible("All is calm")
}

test "a clash with no remedy offers each painting's fit in turn, and the others keep their buttons" {
  tab = open_tab("/")
  had = offers(tab)
  tab.double_click("Flattening the orchard")
  tab.type("Hours of drying", "144")
  tab.click("Save")
  expect offers(tab)
    == had[..2] + ["Refit the orchard", "Promise the still life for Wed Mar 24, 11 am"] + had[3..]
  tab.double_click("Refit the orchard")
  expect saved_starts(tab, 3)
    == [at(monday, 12), at(friday, 13), at(friday + 7, 11), at(monday + 14, 9)]
  expect clash_sentences(tab) == [dust_clash, late_clash]
}
