// The form's fit is tested in forecast.tests, its question in question.tests, and where Show goes
// in state/go_to.tests.
import test_tabs { css, open_tab }
import ../helpers {
  clash_sentences, dust_clash, handwork_of, late_clash, open_with, retype_start, saved_plan,
  show_button, swap_with_next, table_clash, take_off, with_fox_arriving_on_saturday,
}
import ../rules/fixtures { at, harbor, holding_the_table, monday, plan_of }
import ../rules/sample
import ../rules/treatments { Treatment }

with test_tabs

test "the form changes what she typed, and nothing else" {
  var expected = copy sample.studio(monday).paintings
  expected[2].nickname = "the lemons"
  expected[2].collection = at(monday + 31, 9, minute: 30)
  tab = open_tab("/")
  tab.click("Edit Lemons and a Jug")
  tab.type("What you call it", " the lemons ")
  tab.type("Collection", "2027-04-01")
  tab.type("At", "9:30 am")
  tab.click("Save")
  expect saved_plan(tab).paintings == expected
}

test "Enter in a field saves, and shows no step" {
  tab = open_tab("/")
  tab.click("Edit Fox in Winter")
  tab.type("Title", "Vixen")
  tab.press("enter")
  expect tab.is_focused("Edit Vixen")
}

test "a new title doesn't change what she calls a painting, until she clears that" {
  lateness = "won’t be ready until 3 days 3 hours after its owner comes for it."
  tab = open_tab("/")
  tab.click("Add painting")
  tab.type("Title", "Untitled")
  tab.type("Collection", "2027-03-02")
  for target in ["Save", "Edit Untitled"] { tab.click(target) }
  tab.type("Title", "Peonies")
  tab.click("Save")
  expect clash_sentences(tab)[0] == "Untitled {lateness}"
  tab.click("Edit Peonies")
  tab.type("What you call it", "")
  tab.click("Save")
  expect clash_sentences(tab)[0] == "Peonies {lateness}"
}

test "a later collection settles a late painting" {
  tab = open_tab("/")
  expect tab.texts(css(".name .danger")) == ["Due Fri Mar 5, 2 pm"]
  tab.click("Edit Moon over the Weir")
  tab.type("Title", "The Weir")
  tab.type("At", "5 pm")
  tab.click("Shapes")
  tab.click("Save")
  expect clash_sentences(tab) == [dust_clash, table_clash] and tab.count(css(".name .danger")) == 0
  expect tab.texts(css(".name.paint-shapes :is(cite, small)"))
    == ["The Weir", "Due Fri Mar 5, 5 pm"]
}

test "a date's midnight is the start of that day" {
  tab = open_tab("/")
  take_off(tab, "2027-03-22")
  tab.click("Edit Harbor at Low Tide")
  tab.type("At", "midnight")
  tab.click("Save")
  expect clash_sentences(tab)[2]
    == "The harbor scene won’t be ready until 10 hours after its owner comes for it."
  expect tab.texts(css(".clashes small"))[2] == "Fri Mar 5, midnight to 10 am"
}

test "steps that trade places trade times, and keep their waits" {
  tab = open_tab("/")
  tab.click("Edit Harbor at Low Tide")
  swap_with_next(tab, 1)
  tab.click("Save")
  expect tab.texts(css("#track-0 .caption")) == ["Varnishing", "Cleaning", "Framing"]
  expect handwork_of(tab, 0)
    == ["Mon Mar 1, 10 am to noon", "Wed Mar 3, noon to 2 pm", "Fri Mar 5, 9 am to 10 am"]
}

test "a later arrival pushes only the steps that it has to, as the form's list says" {
  var expected = copy sample.studio(monday).paintings
  expected[5].arrival = at(monday + 5, 12)
  expected[5].steps[0].start = at(monday + 7, 9)
  expected[5].steps[1].start = at(monday + 7, 10)
  tab = with_fox_arriving_on_saturday()
  expect tab.texts(css(".step-row small"))[..3]
    == ["Mon Mar 8, 9 am", "Mon Mar 8, 10 am", "Tue Mar 9, 9 am"]
  tab.click("Save")
  expect saved_plan(tab).paintings == expected
  expect clash_sentences(tab) == [
    dust_clash,
    table_clash,
    late_clash,
    "Examining the fox needs your hands while you’re still retouching the portrait.",
    "Cleaning the fox needs your hands while you’re still retouching the portrait.",
  ]
}

test "an arrival pushes even a step that has begun, once she agrees" {
  tab = open_with(plan_of([harbor([Treatment.framing.step(at(monday - 7, 9))])]))
  tab.click("Edit Harbor")
  tab.type("Arrives", "2027-03-02")
  tab.type("Arrives at", "2:30 pm")
  for target in ["Save", "Move it anyway"] { tab.click(target) }
  expect handwork_of(tab, 0) == ["Tue Mar 2, 2:30 pm to 3:30 pm"]
}

test "no drag, key or step's form gets a step before the arrival" {
  tab = with_fox_arriving_on_saturday()
  for target in ["Save", "Fortnight"] { tab.click(target) }
  arrived = saved_plan(tab)
  tab.drag("Examining the fox", "Cleaning the nocturne")
  expect saved_plan(tab) == arrived
  tab.click("Examining the fox")
  for key in ["left", "shift+left"] { tab.press(key) }
  tab.click("Put down")
  expect saved_plan(tab) == arrived
  retype_start(tab, "Examining the fox", "2027-03-04")
  expect saved_plan(tab) == arrived

  // Clearing the arrival moves nothing, and frees the same drag.
  tab.click("Edit Fox in Winter")
  expect tab.value("Arrives") == "2027-03-06"
  tab.type("Arrives", "")
  tab.click("Save")
  expect saved_plan(tab).paintings[5] == Painting { ..arrived.paintings[5], arrival: none }
  tab.drag("Examining the fox", "Cleaning the nocturne")
  expect handwork_of(tab, 5)[0] == "Wed Mar 3, 3:30 pm to 4:30 pm"
}

test "Show leaves a form with a mistake open" {
  (field, entry) = each(
    ("Title", " "),
    ("Collection", ""),
    ("Collection", "2200-01-01"),
    ("Arrives", "2200-01-01"),
  )
  tab = open_tab("/")
  tab.click("Edit Fox in Winter")
  tab.type(field, entry)
  tab.click(show_button(5))
  expect tab.is_focused(field) and tab.stored(:local, "plan") is none
}

test "Show leaves the form open if the new order has no room" {
  last_day = slots.day_of(slots.last_slot)
  plan = plan_of([
    harbor([Treatment.framing.step(at(last_day, 9)), Treatment.gluing.step(at(last_day, 10))]),
  ])
  tab = open_with(plan)
  tab.click("Edit Harbor")
  swap_with_next(tab, 1)
  tab.click(show_button(1))
  expect tab.is_visible("Framing would run off the end of the calendar.")
    and saved_plan(tab) == plan
}

test "a removed painting takes its clashes with it" {
  tab = open_tab("/")
  tab.click("Edit Harbor at Low Tide")
  tab.click("Remove painting")
  expect tab.count(css(".name")) == 5 and clash_sentences(tab) == [table_clash, late_clash]
}

test "a new painting's treatment is fitted around the others" {
  tab = open_tab("/")
  tab.click("Add painting")
  tab.click("Save")
  expect tab.count(css(".name")) == 6
  tab.type("Title", "Peonies")
  tab.click("Save")

  // These are the first gaps in which her hands are free.
  expect handwork_of(tab, 6)
    == ["Mon Mar 1, noon to 1 pm", "Tue Mar 2, 3 pm to 5 pm", "Wed Mar 3, 1 pm to 3 pm"]
  expect clash_sentences(tab) == [dust_clash, table_clash, late_clash]
  tab.click("Undo")
  expect tab.count(css(".name")) == 6
}

test "a torn painting waits for the table, even behind the longest wait" {
  tab = open_with(plan_of([holding_the_table(monday, 365)]))
  tab.click("Add painting")
  tab.type("Title", "Peonies")
  tab.type("Collection", "2199-12-31")
  tab.type("Treatment", "Mend a tear")
  tab.click("Save")
  booked = saved_plan(tab).paintings[1].steps
  expect booked.map(step => step.name)
    == ["Gluing", "Filling", "Sanding", "Retouching", "Varnishing"]
  expect booked[0].start == at(monday + 365, 11) and tab.is_visible("All is calm")
}
