// What a painting's form says of a fit, and its buttons Use and "Fit it in".
import json
import test_tabs { BrowserTab, css, open_tab, role, wait }
import ../helpers {
  clash_sentences, dust_clash, handwork_of, late_clash, open_with, saved_plan, saved_starts,
  strip_says, swap_with_next, table_clash, take_off, with_fox_arriving_on_saturday,
}
import ../rules/fixtures { at, harbor, monday, plan_of, portrait }
import ../rules/hours { Hours }
import ../rules/plan { Plan }
import ../rules/sample
import ../rules/slots
import ../rules/treatments { Treatment }

with test_tabs

// The sentences and buttons about a fit.
fn forecast_of(tab: BrowserTab) -> List<Text> { tab.texts(css("#forecast > *")) }

fn ready_by(moment: Str) -> Text { "Around your other work, it can be ready by {moment}." }

fn describe_torn_peonies(tab: BrowserTab, due: Str = "2027-03-12") {
  tab.click("Add painting")
  tab.type("Title", "Peonies")
  tab.type("What you call it", "the peonies")
  tab.type("Treatment", "Mend a tear")
  tab.type("Collection", due)
}

test "a new painting is fitted as the form said, even if that makes it late" {
  tab = open_tab("/")
  describe_torn_peonies(tab)
  expect forecast_of(tab)
    == [ready_by("Wed Mar 17, 11 am"), "That’s 4 days 23 hours late.", "Use Wed Mar 17, 11 am"]
  tab.type("Treatment", "Clean and varnish")
  expect forecast_of(tab) == [ready_by("Fri Mar 5, 3 pm")]
  tab.type("Treatment", "No steps yet")
  expect forecast_of(tab) == []
  tab.type("Treatment", "Mend a tear")
  tab.click("Save")
  expect strip_says(tab)
    == "“Peonies” has come into the studio. It will be ready by Wed Mar 17, 11 am, with 5 steps fitted in."
  expect saved_starts(tab, 6) == [
    at(monday + 4, 12),
    at(monday + 7, 15),
    at(monday + 9, 11),
    at(monday + 10, 13),
    at(monday + 14, 9),
  ]
  expect clash_sentences(tab) == [
    dust_clash,
    table_clash,
    late_clash,
    "The peonies won’t be ready until 4 days 23 hours after its owner comes for it.",
  ]
  expect tab.texts(css(".clashes li:last-child .remedies > *"))
    == ["Promise the peonies for Wed Mar 17, 11 am", "It could be in time if other work made way."]
}

test "the ready time follows the clock, and needs a real arrival but no collection" {
  tab = open_with(plan_of([]))
  tab.click("Add painting")
  tab.type("Treatment", "Line a weak canvas")
  expect forecast_of(tab) == [ready_by("Fri Mar 5, 4 pm")]
  wait(2h)
  for due in ["", "0002-03-01", "2200-01-01"] {
    tab.type("Collection", due)
    expect forecast_of(tab) == [ready_by("Fri Mar 5, 4:30 pm")]
  }

  tab.type("Arrives", "2200-01-01")
  expect forecast_of(tab) == []
}

test "the ready time follows the order of the steps" {
  tab = open_with(plan_of([
    harbor([Treatment.framing.step(at(monday + 1, 9)), Treatment.gluing.step(at(monday + 2, 9))]),
  ]))
  tab.click("Edit Harbor")
  expect forecast_of(tab)[0] == ready_by("Wed Mar 3, 12:30 pm")
  tab.type("Arrives", "2027-03-04")
  expect forecast_of(tab)[0] == ready_by("Sat Mar 6, 3 pm")
  swap_with_next(tab, 1)
  expect forecast_of(tab)[0] == ready_by("Mon Mar 8, 10 am")
  tab.click("Fit it in")
  expect handwork_of(tab, 0) == ["Thu Mar 4, noon to 2 pm", "Mon Mar 8, 9 am to 10 am"]
}

test "with every step begun there's nothing to say, until an arrival puts one off" {
  tab = open_with(plan_of([
    harbor([Treatment.gluing.step(at(monday, 9))], collection: at(monday, 12)),
  ]))
  tab.click("Edit Harbor")
  expect forecast_of(tab) == []
  tab.type("Arrives", "2027-03-02")
  expect forecast_of(tab)[0] == ready_by("Thu Mar 4, 2 pm")
}

test "a course that's refused partway leaves none of its steps behind" {
  var mornings = Hours.nine_to_five()
  for edit shift in mornings.shifts { shift.closes = 24 }
  tab = open_with(Plan(mornings))
  tab.click("Add painting")
  tab.type("Title", "Peonies")
  tab.type("Treatment", "Mend a tear")
  expect forecast_of(tab) == [
    "It can’t be fitted in. Retouching takes 4 hours in one sitting, and no working day is that long.",
  ]
  tab.click("Save")
  expect tab.has_text(role(:alert), "Retouching takes 4 hours in one sitting")
  expect saved_plan(tab) == Plan(mornings)
  tab.type("Treatment", "No steps yet")
  tab.click("Save")
  expect saved_plan(tab).paintings.map(painting => (painting.nickname, painting.steps.size))
    == [("Peonies", 0)]
}

test "a step that fits nowhere is offered no fit, though its form can still be saved" {
  gluing = Treatment.gluing.step(at(slots.day_of(slots.last_slot), 9))
  tab = open_with(plan_of([harbor([gluing]), portrait([gluing])]))
  tab.click("Edit Harbor")
  tab.type("Arrives", "2199-12-31")
  expect forecast_of(tab)
    == ["It can’t be fitted in. Gluing would run off the end of the calendar."]
  tab.click("Save")
  expect saved_starts(tab, 0) == [gluing.start + 6]
}

test "Use puts the promise into the fields, and saves nothing" {
  tab = open_tab("/")
  describe_torn_peonies(tab)
  tab.type("Arrives", "2027-03-13")
  tab.click("Use Wed Mar 24, 11 am")
  expect forecast_of(tab) == [ready_by("Wed Mar 24, 11 am")] and tab.is_focused(css("#forecast"))
  expect tab.value("Collection") == "2027-03-24" and tab.stored(:local, "plan") is none
  tab.click("Save")
  starts = saved_starts(tab, 6)
  expect starts[0] == at(monday + 15, 12) and starts[4] == at(monday + 21, 9)
  expect tab.texts(css(".name small"))[6] == "Due Wed Mar 24, 11 am"
  expect clash_sentences(tab) == [dust_clash, table_clash, late_clash]
}

test "a painting that's ready as her day ends, a year on, is promised for the next working day" {
  tab = open_tab("/")
  tab.double_click("Gluing the still life")
  tab.type("Hours of drying", "8760")
  tab.click("Save")
  describe_torn_peonies(tab, due: "2027-03-22")
  expect forecast_of(tab) == [
    ready_by("Fri Mar 10, 2028, 5 pm"),
    "That’s 354 days 5 hours late.",
    "Use Mon Mar 13, 2028, 9 am",
  ]
}

test "a ready time may fall on a day off, but its promise waits until she's back" {
  tab = open_tab("/")
  take_off(tab, "2027-03-17", last: "2027-03-19")
  expect saved_starts(tab, 5)[4] == at(monday + 21, 9)
  describe_torn_peonies(tab)
  expect forecast_of(tab)
    == [ready_by("Wed Mar 17, 11 am"), "That’s 4 days 23 hours late.", "Use Mon Mar 22, 9 am"]
}

test "in a short window Save stays in sight, and a double click on Use saves nothing" {
  tab = open_tab("/")
  tab.resize(each(1280, 320), 640)
  tab.click("Edit Lemons and a Jug")
  tab.type("Arrives", "2028-03-03")
  save = tab.bounding_box("Save")
  expect save.y + save.height <= 640.0 and not tab.overflows_horizontally(css("dialog"))
  tab.double_click("Use Mon Mar 13, 2028, 9 am")
  expect tab.value("Collection") == "2028-03-13" and tab.stored(:local, "plan") is none
}

test "Fit it in saves the form and fits as it said, and one undo takes back both" {
  tab = with_fox_arriving_on_saturday()
  expect forecast_of(tab) == [ready_by("Wed Mar 17, 3 pm"), "Fit it in"]
  tab.click("Fit it in")
  expect saved_starts(tab, 5) == [
    at(monday + 7, 15),
    at(monday + 8, 9),
    at(monday + 9, 11),
    at(monday + 14, 9),
    at(monday + 15, 11),
  ]
  expect saved_plan(tab).paintings[5].arrival == at(monday + 5, 12) and not tab.is_visible("Save")
  expect strip_says(tab) == "The fox will be ready by Wed Mar 17, 3 pm, and 5 steps moved."
  expect clash_sentences(tab) == [dust_clash, table_clash, late_clash]
  tab.click("Undo")
  expect saved_plan(tab) == sample.studio(monday) and tab.is_disabled("Undo")
}

// The harbor scene's form, with its two steps already as early as they can be.
fn editing_a_tight_fit() -> BrowserTab {
  soonest = at(monday, 9, minute: 30)
  tab = open_with(plan_of([
    harbor([Treatment.examining.step(soonest), Treatment.framing.step(soonest)]),
  ]))
  tab.click("Edit Harbor")
  tab
}

test "a fit that changes nothing says so, and leaves nothing to undo" {
  tab = editing_a_tight_fit()
  tab.click("Fit it in")
  expect strip_says(tab)
    == "The harbor scene will be ready by Mon Mar 1, 11:30 am, and no steps moved."
  expect tab.is_disabled("Undo") and not tab.is_visible("Save")
}

test "steps that only trade starts are counted as moved" {
  tab = editing_a_tight_fit()
  swap_with_next(tab, 1)
  tab.click("Fit it in")
  expect strip_says(tab).ends_with("and 2 steps moved.")
}

test "Fit it in is stopped by a mistake or by another tab, even if it would change nothing" {
  tab = editing_a_tight_fit()
  tab.type("Collection", "")
  tab.click("Fit it in")
  expect tab.is_focused("Collection")
  tab.type("Collection", "2027-03-22")
  tab.store(:local, "plan", json.encode(plan_of([])), is_heard: false)
  tab.click("Fit it in")
  expect strip_says(tab).contains("so that wasn’t done") and saved_plan(tab) == plan_of([])
}
