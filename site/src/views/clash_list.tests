import test_tabs { css, open_tab, wait }
import ../helpers {
  clash_sentences, drawn_at, dust_clash, late_clash, ledge_says, open_with, table_clash,
}
import ../rules/fixtures { at, harbor, monday, plan_of, portrait, tuesday }
import ../rules/steps { Step }
import ../rules/treatments { Treatment }

with test_tabs

test "each clash has a sentence and a time" {
  tab = open_tab("/")
  expect tab.is_visible("3 things to sort out")
  expect clash_sentences(tab) == [dust_clash, table_clash, late_clash]
  expect tab.texts(css(".clashes small"))
    == ["Tue Mar 2, 1 pm to 3 pm", "Wed Mar 3, 11 am to Thu Mar 4, 1 pm", "Fri Mar 5, 2 pm to 5 pm"]
}

test "a clash is marked on both paintings, and on what they're sharing" {
  tab = open_tab("/")
  expect List.filled_by(6, i => tab.texts(css("#track-{i} .pin")).join(","))
    == ["1", "1", "2", "2", "3", ""]
  for row in ["#track-0", "#track-1", "#lane-back_air"] {
    expect drawn_at(tab, "{row} .clash-mark") == (224 + 18 + 4 * 24, 48)
  }

  expect drawn_at(tab, "#lane-flat_table .clash-mark") == (2 * 224 + 18 + 48, 224 + 48)
  expect tab.count(css(".lane .clash-mark")) == 2
}

test "the lanes show who has booked her hands, the table and the air" {
  tab = open_tab("/")
  lanes = ["hands", "flat_table", "front_air", "back_air"]
  expect lanes.map(lane => tab.count(css("#lane-{lane} .working"))) == [25, 4, 6, 5]
  expect lanes.map(lane => tab.count(css("#lane-{lane} .waiting"))) == [0, 4, 4, 4]
  expect drawn_at(tab, "#lane-flat_table .waiting.paint-lemons") == (2 * 224 + 18 + 48, 2 * 224)
}

test "a clash stays until it's over" {
  set_time_limit(120s)
  tab = open_tab("/")
  wait(29h + 45m)
  expect clash_sentences(tab) == [dust_clash, table_clash, late_clash]
  wait(20m)
  expect clash_sentences(tab) == [table_clash, late_clash]
}

test "taking the remedies leaves the studio calm, and a double click takes only one" {
  tab = open_tab("/")
  tab.double_click("Do the sanding in the front room")
  expect clash_sentences(tab) == [table_clash, late_clash]
  tab.click("Move framing to Fri Mar 5, 1 pm")
  tab.click("Move flattening to Fri Mar 5, 2 pm")
  expect tab.is_visible("All is calm") and tab.count(css(".clash-mark")) == 0
}

test "last week's clash doesn't disturb the calm, or hide one that's still to come" {
  varnished_twice = harbor([monday - 7, monday].map(day => Treatment.varnishing.step(at(day, 10))))
  sanded_twice = portrait([tuesday - 7, tuesday].map(day => Step {
    ..Treatment.sanding.step(at(day, 10)),
    place: :back_easel,
  }))

  tab = open_with(plan_of([varnished_twice, sanded_twice]))
  expect tab.texts(css(".clashes :is(h2, p, small)"))
    == ["1 thing to sort out", dust_clash, "Tue Mar 2, 10 am to noon"]
  tab.click("Do the sanding in the front room")
  expect tab.texts(css(".clashes h2")) == ["All is calm"]
}

test "work that has begun is offered no remedy" {
  last_friday = monday - 3
  tab = open_with(plan_of([
    harbor(
      [Step { ..Treatment.gluing.step(at(last_friday, 9)), wait: 240 }],
      collection: at(tuesday, 12),
    ),
  ]))
  expect clash_sentences(tab)
    == ["The harbor scene won’t be ready until 23 hours after its owner comes for it."]
  expect tab.count(css(".remedies")) == 1 and tab.count(css(".remedies button")) == 0
}

test "when two paintings are to be glued, the remedy says which one it moves" {
  // The portrait's gluing is wedged between its cleaning and its collection.
  cleaning = Step { ..Treatment.cleaning.step(at(monday, 9)), wait: 52 }
  tab = open_with(plan_of([
    harbor([Treatment.gluing.step(at(tuesday, 9))]),
    portrait([cleaning, Treatment.gluing.step(at(tuesday, 13))], collection: at(tuesday + 2, 15)),
  ]))
  expect tab.texts(css(".remedies button"))
    == ["Move gluing of the harbor scene to Thu Mar 4, 3 pm"]

  // The longest of nicknames still fits a phone.
  tab.click("Edit Harbor")
  tab.type("What you call it", "the harbor scene with the fishing boats")
  tab.click("Save")
  tab.resize(360, 740)
  expect not tab.overflows_horizontally(css(".clashes li"))
}

test "behind a long wait, she's offered the safe place, and isn't told that there's none" {
  pressing = Step { ..Treatment.gluing.step(at(monday - 3, 9)), wait: 40 * 48 }
  tab = open_with(plan_of([
    harbor([pressing], collection: at(monday + 60, 12)),
    portrait([Treatment.lining.step(at(tuesday, 9))], collection: at(monday + 60, 12)),
  ]))
  offered = tab.texts(css(".remedies button"))
  tab.click("Lining the portrait")
  expect ledge_says(tab).ends_with("Nowhere in these weeks is safe, but Wed Apr 7, 11 am is.")
  expect offered == ["Move lining to Wed Apr 7, 11 am"]
}
