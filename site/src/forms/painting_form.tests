import test_tabs { css, open_tab, role }
import ../helpers {
  clash_sentences, dust_clash, handwork_of, late_clash, open_with, saved_plan, table_clash,
}
import ../rules/fixtures { at, harbor, monday, plan_of }
import ../rules/hours { Hours }
import ../rules/plan { Plan }
import ../rules/sample

with test_tabs

test "a later collection settles a late painting" {
  tab = open_tab("/")
  expect tab.texts(css(".name .danger")) == ["Due Fri Mar 5, 2 pm"]
  tab.click("Edit Moon over the Weir")
  tab.type("Title", "The Weir")
  tab.type("At", "5 pm")
  tab.click("Shapes")
  tab.click("Save")
  expect clash_sentences(tab) == [dust_clash, table_clash] and tab.count(css(".name .danger")) == 0
  expect tab.texts(css(".name.paint-shapes :is(cite, small)"))
    == ["The Weir", "Due Fri Mar 5, 5 pm"]
}

test "a new painting's treatment is fitted around the others" {
  tab = open_tab("/")
  tab.click("Add painting")
  tab.click("Save")
  expect tab.count(css(".name")) == 6
  tab.type("Title", "Peonies")
  tab.click("Save")

  // These are the first gaps in which her hands are free.
  expect handwork_of(tab, 6)
    == ["Mon Mar 1, noon to 1 pm", "Tue Mar 2, 3 pm to 5 pm", "Wed Mar 3, 1 pm to 3 pm"]
  expect clash_sentences(tab) == [dust_clash, table_clash, late_clash]
  tab.click("Undo")
  expect tab.count(css(".name")) == 6
}

test "steps that trade places trade times, and keep their waits" {
  tab = open_tab("/")
  tab.click("Edit Harbor at Low Tide")
  tab.press_in(css(".step-order li:first-child button"), "space")
  tab.press("right")
  tab.press("space")
  tab.click("Save")
  expect tab.texts(css("#track-0 .caption")) == ["Varnishing", "Cleaning", "Framing"]
  expect handwork_of(tab, 0)
    == ["Mon Mar 1, 10 am to noon", "Wed Mar 3, noon to 2 pm", "Fri Mar 5, 9 am to 10 am"]
}

test "a removed painting takes its clashes with it" {
  tab = open_tab("/")
  tab.click("Edit Harbor at Low Tide")
  tab.click("Remove painting")
  expect tab.count(css(".name")) == 5 and clash_sentences(tab) == [table_clash, late_clash]
}

test "the form changes what she typed, and nothing else" {
  var expected = copy sample.studio(monday).paintings
  expected[2].nickname = "the lemons"
  expected[2].collection = at(monday + 31, 9, minute: 30)
  tab = open_tab("/")
  tab.click("Edit Lemons and a Jug")
  tab.type("What you call it", " the lemons ")
  tab.type("Collection", "2027-04-01")
  tab.type("At", "9:30 am")
  tab.click("Save")
  expect saved_plan(tab).paintings == expected
}

test "a torn painting waits for the table, even behind the longest wait" {
  pressing = Step {
    name: "Pressing",
    start: at(monday, 9),
    work: 4,
    wait: 365 * 48,
    place: :flat_table,
  }

  tab = open_with(plan_of([harbor([pressing], collection: at(monday + 366, 12))]))
  tab.click("Add painting")
  tab.type("Title", "Peonies")
  tab.type("Collection", "2199-12-31")
  tab.type("Treatment", "Mend a tear")
  tab.click("Save")
  booked = saved_plan(tab).paintings[1].steps
  expect booked.map(step => step.name)
    == ["Gluing", "Filling", "Sanding", "Retouching", "Varnishing"]
  expect booked[0].start == at(monday + 365, 11) and tab.is_visible("All is calm")
}

test "a course that's refused partway leaves none of its steps behind" {
  var mornings = Hours.nine_to_five()
  for edit shift in mornings.shifts { shift.closes = 24 }
  tab = open_with(Plan(mornings))
  tab.click("Add painting")
  tab.type("Title", "Peonies")
  tab.type("Treatment", "Mend a tear")
  tab.click("Save")
  expect tab.has_text(role(:alert), "Retouching takes 4 hours in one sitting")
  expect saved_plan(tab) == Plan(mornings)
  tab.type("Treatment", "No steps yet")
  tab.click("Save")
  expect saved_plan(tab).paintings.map(painting => (painting.nickname, painting.steps.size))
    == [("Peonies", 0)]
}
