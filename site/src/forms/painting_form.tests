import json
import test_tabs { BrowserTab, css, open_tab, role, wait }
import ../helpers {
  asked_about, clash_sentences, clock_at, dust_clash, handwork_of, late_clash, open_with,
  retype_start, saved_plan, saved_starts, show_button, strip_says, swap_with_next, table_clash,
  take_off,
}
import ../rules/fixtures {
  at, friday, harbor, holding_the_table, monday, plan_of, portrait, tuesday,
}
import ../rules/hours { Hours }
import ../rules/plan { Plan }
import ../rules/sample
import ../rules/treatments { Treatment }

with test_tabs

test "a later collection settles a late painting" {
  tab = open_tab("/")
  expect tab.texts(css(".name .danger")) == ["Due Fri Mar 5, 2 pm"]
  tab.click("Edit Moon over the Weir")
  tab.type("Title", "The Weir")
  tab.type("At", "5 pm")
  tab.click("Shapes")
  tab.click("Save")
  expect clash_sentences(tab) == [dust_clash, table_clash] and tab.count(css(".name .danger")) == 0
  expect tab.texts(css(".name.paint-shapes :is(cite, small)"))
    == ["The Weir", "Due Fri Mar 5, 5 pm"]
}

test "a new painting's treatment is fitted around the others" {
  tab = open_tab("/")
  tab.click("Add painting")
  tab.click("Save")
  expect tab.count(css(".name")) == 6
  tab.type("Title", "Peonies")
  tab.click("Save")

  // These are the first gaps in which her hands are free.
  expect handwork_of(tab, 6)
    == ["Mon Mar 1, noon to 1 pm", "Tue Mar 2, 3 pm to 5 pm", "Wed Mar 3, 1 pm to 3 pm"]
  expect clash_sentences(tab) == [dust_clash, table_clash, late_clash]
  tab.click("Undo")
  expect tab.count(css(".name")) == 6
}

test "steps that trade places trade times, and keep their waits" {
  tab = open_tab("/")
  tab.click("Edit Harbor at Low Tide")
  swap_with_next(tab, 1)
  tab.click("Save")
  expect tab.texts(css("#track-0 .caption")) == ["Varnishing", "Cleaning", "Framing"]
  expect handwork_of(tab, 0)
    == ["Mon Mar 1, 10 am to noon", "Wed Mar 3, noon to 2 pm", "Fri Mar 5, 9 am to 10 am"]
}

test "a removed painting takes its clashes with it" {
  tab = open_tab("/")
  tab.click("Edit Harbor at Low Tide")
  tab.click("Remove painting")
  expect tab.count(css(".name")) == 5 and clash_sentences(tab) == [table_clash, late_clash]
}

test "the form changes what she typed, and nothing else" {
  var expected = copy sample.studio(monday).paintings
  expected[2].nickname = "the lemons"
  expected[2].collection = at(monday + 31, 9, minute: 30)
  tab = open_tab("/")
  tab.click("Edit Lemons and a Jug")
  tab.type("What you call it", " the lemons ")
  tab.type("Collection", "2027-04-01")
  tab.type("At", "9:30 am")
  tab.click("Save")
  expect saved_plan(tab).paintings == expected
}

test "a date's midnight is the start of that day" {
  tab = open_tab("/")
  take_off(tab, "2027-03-22")
  tab.click("Edit Harbor at Low Tide")
  tab.type("At", "midnight")
  tab.click("Save")
  expect clash_sentences(tab)[2]
    == "The harbor scene won’t be ready until 10 hours after its owner comes for it."
  expect tab.texts(css(".clashes small"))[2] == "Fri Mar 5, midnight to 10 am"
}

test "a new title doesn't change what she calls a painting, until she clears that" {
  lateness = "won’t be ready until 3 days 3 hours after its owner comes for it."
  tab = open_tab("/")
  tab.click("Add painting")
  tab.type("Title", "Untitled")
  tab.type("Collection", "2027-03-02")
  for target in ["Save", "Edit Untitled"] { tab.click(target) }
  tab.type("Title", "Peonies")
  tab.click("Save")
  expect clash_sentences(tab)[0] == "Untitled {lateness}"
  tab.click("Edit Peonies")
  tab.type("What you call it", "")
  tab.click("Save")
  expect clash_sentences(tab)[0] == "Peonies {lateness}"
}

test "a torn painting waits for the table, even behind the longest wait" {
  tab = open_with(plan_of([holding_the_table(monday, 365)]))
  tab.click("Add painting")
  tab.type("Title", "Peonies")
  tab.type("Collection", "2199-12-31")
  tab.type("Treatment", "Mend a tear")
  tab.click("Save")
  booked = saved_plan(tab).paintings[1].steps
  expect booked.map(step => step.name)
    == ["Gluing", "Filling", "Sanding", "Retouching", "Varnishing"]
  expect booked[0].start == at(monday + 365, 11) and tab.is_visible("All is calm")
}

test "a course that's refused partway leaves none of its steps behind" {
  var mornings = Hours.nine_to_five()
  for edit shift in mornings.shifts { shift.closes = 24 }
  tab = open_with(Plan(mornings))
  tab.click("Add painting")
  tab.type("Title", "Peonies")
  tab.type("Treatment", "Mend a tear")
  expect forecast_of(tab) == [
    "It can’t be fitted in. Retouching takes 4 hours in one sitting, and no working day is that long.",
  ]
  tab.click("Save")
  expect tab.has_text(role(:alert), "Retouching takes 4 hours in one sitting")
  expect saved_plan(tab) == Plan(mornings)
  tab.type("Treatment", "No steps yet")
  tab.click("Save")
  expect saved_plan(tab).paintings.map(painting => (painting.nickname, painting.steps.size))
    == [("Peonies", 0)]
}

test "Show leaves a form with a mistake open" {
  (field, entry) = each(
    ("Title", " "),
    ("Collection", ""),
    ("Collection", "2200-01-01"),
    ("Arrives", "2200-01-01"),
  )
  tab = open_tab("/")
  tab.click("Edit Fox in Winter")
  tab.type(field, entry)
  tab.click(show_button(5))
  expect tab.is_focused(field) and tab.stored(:local, "plan") is none
}

test "Show leaves the form open if the new order has no room" {
  last_day = slots.day_of(slots.last_slot)
  plan = plan_of([
    harbor([Treatment.framing.step(at(last_day, 9)), Treatment.gluing.step(at(last_day, 10))]),
  ])
  tab = open_with(plan)
  tab.click("Edit Harbor")
  swap_with_next(tab, 1)
  tab.click(show_button(1))
  expect tab.is_visible("Framing would run off the end of the calendar.")
    and saved_plan(tab) == plan
}

test "Enter in a field saves, and shows no step" {
  tab = open_tab("/")
  tab.click("Edit Fox in Winter")
  tab.type("Title", "Vixen")
  tab.press("enter")
  expect tab.is_focused("Edit Vixen")
}

fn with_fox_arriving_on_saturday() -> BrowserTab {
  tab = open_tab("/")
  tab.click("Edit Fox in Winter")
  tab.type("Arrives", "2027-03-06")
  tab.type("Arrives at", "noon")
  tab
}

test "a later arrival pushes only the steps that it has to, as the form's list says" {
  var expected = copy sample.studio(monday).paintings
  expected[5].arrival = at(monday + 5, 12)
  expected[5].steps[0].start = at(monday + 7, 9)
  expected[5].steps[1].start = at(monday + 7, 10)
  tab = with_fox_arriving_on_saturday()
  expect tab.texts(css(".step-row small"))[..3]
    == ["Mon Mar 8, 9 am", "Mon Mar 8, 10 am", "Tue Mar 9, 9 am"]
  tab.click("Save")
  expect saved_plan(tab).paintings == expected
  expect clash_sentences(tab) == [
    dust_clash,
    table_clash,
    late_clash,
    "Examining the fox needs your hands while you’re still retouching the portrait.",
    "Cleaning the fox needs your hands while you’re still retouching the portrait.",
  ]
}

test "no drag, key or step's form gets a step before the arrival" {
  tab = with_fox_arriving_on_saturday()
  for target in ["Save", "Fortnight"] { tab.click(target) }
  arrived = saved_plan(tab)
  tab.drag("Examining the fox", "Cleaning the nocturne")
  expect saved_plan(tab) == arrived
  tab.click("Examining the fox")
  for key in ["left", "shift+left"] { tab.press(key) }
  tab.click("Put down")
  expect saved_plan(tab) == arrived
  retype_start(tab, "Examining the fox", "2027-03-04")
  expect saved_plan(tab) == arrived

  // Clearing the arrival moves nothing, and frees the same drag.
  tab.click("Edit Fox in Winter")
  expect tab.value("Arrives") == "2027-03-06"
  tab.type("Arrives", "")
  tab.click("Save")
  expect saved_plan(tab).paintings[5] == Painting { ..arrived.paintings[5], arrival: none }
  tab.drag("Examining the fox", "Cleaning the nocturne")
  expect handwork_of(tab, 5)[0] == "Wed Mar 3, 3:30 pm to 4:30 pm"
}

test "an arrival pushes even a step that has begun, once she agrees" {
  tab = open_with(plan_of([harbor([Treatment.framing.step(at(monday - 7, 9))])]))
  tab.click("Edit Harbor")
  tab.type("Arrives", "2027-03-02")
  tab.type("Arrives at", "2:30 pm")
  for target in ["Save", "Move it anyway"] { tab.click(target) }
  expect handwork_of(tab, 0) == ["Tue Mar 2, 2:30 pm to 3:30 pm"]
}

fn describe_torn_peonies(tab: BrowserTab, due: Str = "2027-03-12") {
  tab.click("Add painting")
  tab.type("Title", "Peonies")
  tab.type("What you call it", "the peonies")
  tab.type("Treatment", "Mend a tear")
  tab.type("Collection", due)
}

// The sentences and buttons about a fit.
fn forecast_of(tab: BrowserTab) -> List<Text> { tab.texts(css("#forecast > *")) }

fn ready_by(moment: Str) -> Text { "Around your other work, it can be ready by {moment}." }

test "a new painting is fitted as the form said, even if that makes it late" {
  tab = open_tab("/")
  describe_torn_peonies(tab)
  expect forecast_of(tab)
    == [ready_by("Wed Mar 17, 11 am"), "That’s 4 days 23 hours late.", "Use Wed Mar 17, 11 am"]
  tab.type("Treatment", "Clean and varnish")
  expect forecast_of(tab) == [ready_by("Fri Mar 5, 3 pm")]
  tab.type("Treatment", "No steps yet")
  expect forecast_of(tab) == []
  tab.type("Treatment", "Mend a tear")
  tab.click("Save")
  expect strip_says(tab)
    == "“Peonies” has come into the studio. It will be ready by Wed Mar 17, 11 am, with 5 steps fitted in."
  expect saved_starts(tab, 6) == [
    at(monday + 4, 12),
    at(monday + 7, 15),
    at(monday + 9, 11),
    at(monday + 10, 13),
    at(monday + 14, 9),
  ]
  expect clash_sentences(tab) == [
    dust_clash,
    table_clash,
    late_clash,
    "The peonies won’t be ready until 4 days 23 hours after its owner comes for it.",
  ]
  expect tab.texts(css(".clashes li:last-child .remedies > *"))
    == ["Promise the peonies for Wed Mar 17, 11 am", "It could be in time if other work made way."]
}

test "Use puts the promise into the fields, and saves nothing" {
  tab = open_tab("/")
  describe_torn_peonies(tab)
  tab.type("Arrives", "2027-03-13")
  tab.click("Use Wed Mar 24, 11 am")
  expect forecast_of(tab) == [ready_by("Wed Mar 24, 11 am")] and tab.is_focused(css("#forecast"))
  expect tab.value("Collection") == "2027-03-24" and tab.stored(:local, "plan") is none
  tab.click("Save")
  starts = saved_starts(tab, 6)
  expect starts[0] == at(monday + 15, 12) and starts[4] == at(monday + 21, 9)
  expect tab.texts(css(".name small"))[6] == "Due Wed Mar 24, 11 am"
  expect clash_sentences(tab) == [dust_clash, table_clash, late_clash]
}

test "a painting that's ready as her day ends, a year on, is promised for the next working day" {
  tab = open_tab("/")
  tab.double_click("Gluing the still life")
  tab.type("Hours of drying", "8760")
  tab.click("Save")
  describe_torn_peonies(tab, due: "2027-03-22")
  expect forecast_of(tab) == [
    ready_by("Fri Mar 10, 2028, 5 pm"),
    "That’s 354 days 5 hours late.",
    "Use Mon Mar 13, 2028, 9 am",
  ]
}

test "the ready time follows the clock, and needs a real arrival but no collection" {
  tab = open_with(plan_of([]))
  tab.click("Add painting")
  tab.type("Treatment", "Line a weak canvas")
  expect forecast_of(tab) == [ready_by("Fri Mar 5, 4 pm")]
  wait(2h)
  for due in ["", "0002-03-01", "2200-01-01"] {
    tab.type("Collection", due)
    expect forecast_of(tab) == [ready_by("Fri Mar 5, 4:30 pm")]
  }

  tab.type("Arrives", "2200-01-01")
  expect forecast_of(tab) == []
}

test "the ready time follows the order of the steps" {
  tab = open_with(plan_of([
    harbor([Treatment.framing.step(at(monday + 1, 9)), Treatment.gluing.step(at(monday + 2, 9))]),
  ]))
  tab.click("Edit Harbor")
  expect forecast_of(tab)[0] == ready_by("Wed Mar 3, 12:30 pm")
  tab.type("Arrives", "2027-03-04")
  expect forecast_of(tab)[0] == ready_by("Sat Mar 6, 3 pm")
  swap_with_next(tab, 1)
  expect forecast_of(tab)[0] == ready_by("Mon Mar 8, 10 am")
  tab.click("Fit it in")
  expect handwork_of(tab, 0) == ["Thu Mar 4, noon to 2 pm", "Mon Mar 8, 9 am to 10 am"]
}

test "with every step begun there's nothing to say, until an arrival puts one off" {
  tab = open_with(plan_of([
    harbor([Treatment.gluing.step(at(monday, 9))], collection: at(monday, 12)),
  ]))
  tab.click("Edit Harbor")
  expect forecast_of(tab) == []
  tab.type("Arrives", "2027-03-02")
  expect forecast_of(tab)[0] == ready_by("Thu Mar 4, 2 pm")
}

test "Fit it in saves the form and fits as it said, and one undo takes back both" {
  tab = with_fox_arriving_on_saturday()
  expect forecast_of(tab) == [ready_by("Wed Mar 17, 3 pm"), "Fit it in"]
  tab.click("Fit it in")
  expect saved_starts(tab, 5) == [
    at(monday + 7, 15),
    at(monday + 8, 9),
    at(monday + 9, 11),
    at(monday + 14, 9),
    at(monday + 15, 11),
  ]
  expect saved_plan(tab).paintings[5].arrival == at(monday + 5, 12) and not tab.is_visible("Save")
  expect strip_says(tab) == "The fox will be ready by Wed Mar 17, 3 pm, and 5 steps moved."
  expect clash_sentences(tab) == [dust_clash, table_clash, late_clash]
  tab.click("Undo")
  expect saved_plan(tab) == sample.studio(monday) and tab.is_disabled("Undo")
}

// The harbor scene's form, with its two steps already as early as they can be.
fn editing_a_tight_fit() -> BrowserTab {
  soonest = at(monday, 9, minute: 30)
  tab = open_with(plan_of([
    harbor([Treatment.examining.step(soonest), Treatment.framing.step(soonest)]),
  ]))
  tab.click("Edit Harbor")
  tab
}

test "a fit that changes nothing says so, and leaves nothing to undo" {
  tab = editing_a_tight_fit()
  tab.click("Fit it in")
  expect strip_says(tab)
    == "The harbor scene will be ready by Mon Mar 1, 11:30 am, and no steps moved."
  expect tab.is_disabled("Undo") and not tab.is_visible("Save")
}

test "steps that only trade starts are counted as moved" {
  tab = editing_a_tight_fit()
  swap_with_next(tab, 1)
  tab.click("Fit it in")
  expect strip_says(tab).ends_with("and 2 steps moved.")
}

test "Fit it in is stopped by a mistake or by another tab, even if it would change nothing" {
  tab = editing_a_tight_fit()
  tab.type("Collection", "")
  tab.click("Fit it in")
  expect tab.is_focused("Collection")
  tab.type("Collection", "2027-03-22")
  tab.store(:local, "plan", json.encode(plan_of([])), is_heard: false)
  tab.click("Fit it in")
  expect strip_says(tab).contains("so that wasn’t done") and saved_plan(tab) == plan_of([])
}

test "a step that fits nowhere is offered no fit, though its form can still be saved" {
  gluing = Treatment.gluing.step(at(slots.day_of(slots.last_slot), 9))
  tab = open_with(plan_of([harbor([gluing]), portrait([gluing])]))
  tab.click("Edit Harbor")
  tab.type("Arrives", "2199-12-31")
  expect forecast_of(tab)
    == ["It can’t be fitted in. Gluing would run off the end of the calendar."]
  tab.click("Save")
  expect saved_starts(tab, 0) == [gluing.start + 6]
}

test "in a short window Save stays in sight, and a double click on Use saves nothing" {
  tab = open_tab("/")
  tab.resize(each(1280, 320), 640)
  tab.click("Edit Lemons and a Jug")
  tab.type("Arrives", "2028-03-03")
  save = tab.bounding_box("Save")
  expect save.y + save.height <= 640.0 and not tab.overflows_horizontally(css("dialog"))
  tab.double_click("Use Mon Mar 13, 2028, 9 am")
  expect tab.value("Collection") == "2028-03-13" and tab.stored(:local, "plan") is none
}

test "a ready time may fall on a day off, but its promise waits until she's back" {
  tab = open_tab("/")
  take_off(tab, "2027-03-17", last: "2027-03-19")
  expect saved_starts(tab, 5)[4] == at(monday + 21, 9)
  describe_torn_peonies(tab)
  expect forecast_of(tab)
    == [ready_by("Wed Mar 17, 11 am"), "That’s 4 days 23 hours late.", "Use Mon Mar 22, 9 am"]
}

// The harbor scene's form, with its framing put ahead of its varnishing.
fn framing_before_varnishing() -> BrowserTab {
  tab = open_with(sample.studio(monday))
  tab.click("Edit Harbor at Low Tide")
  swap_with_next(tab, 2)
  tab
}

test "a new order asks before it moves wet varnish, and Cancel changes nothing"
    with Clock = clock_at(tuesday, 12h) {
  tab = framing_before_varnishing()
  tab.click("Fit it in")
  expect asked_about(tab) == ["Varnishing would move from Tue Mar 2, 9 am to Tue Mar 2, 3 pm."]
  tab.click("Save")
  expect asked_about(tab) == ["Varnishing would move from Tue Mar 2, 9 am to Fri Mar 5, 9 am."]
  tab.click("Cancel")
  expect clash_sentences(tab)[0] == dust_clash and tab.is_disabled("Undo")
  tab.click("Edit Harbor at Low Tide")
  expect asked_about(tab) == []
}

test "Move it anyway fits as she asked, and one undo puts it back"
    with Clock = clock_at(tuesday, 12h) {
  tab = framing_before_varnishing()
  for target in ["Fit it in", "Move it anyway"] { tab.click(target) }
  expect tab.texts(css("#track-0 .caption")) == ["Framing", "Varnishing"]
  expect saved_starts(tab, 0) == [at(monday, 10), at(tuesday, 9), at(tuesday, 15)]
  expect strip_says(tab) == "The harbor scene will be ready by Thu Mar 4, 5 pm, and 2 steps moved."
  tab.click("Undo")
  expect saved_plan(tab) == sample.studio(monday) and tab.is_disabled("Undo")
}

test "a later arrival asks about each begun step that it would push"
    with Clock = clock_at(friday, 15h) {
  tab = open_with(sample.studio(monday))
  tab.click("Edit Fox in Winter")
  tab.type("Arrives", "2027-03-05")
  tab.click("Save")
  expect asked_about(tab) == [
    "Examining would move from Thu Mar 4, 4 pm to Fri Mar 5, noon.",
    "Cleaning would move from Fri Mar 5, 10 am to Fri Mar 5, 1 pm.",
  ]
  expect tab.is_visible("This would move 2 steps that have already begun.")
  expect saved_plan(tab) == sample.studio(monday)
}

test "any change to the form withdraws its question, even if she changes it back"
    with Clock = clock_at(tuesday, 12h) {
  set_time_limit(120s)
  tab = framing_before_varnishing()
  for change in 0..5 {
    tab.click("Save")
    expect tab.is_visible("Move it anyway")
    match change {
      0 => tab.type("Collection", "2027-03-03")
      1 => tab.click("Shapes")
      2 => tab.type("Arrives at", "9 am")
      3 => for _ in 0..2 { swap_with_next(tab, 1) }
      else => tab.click("Use Fri Mar 5, 9 am")
    }

    expect not tab.is_visible("Move it anyway")
  }

  expect saved_plan(tab) == sample.studio(monday)
}

test "no second press or Enter is taken for her answer, which is in sight on a phone"
    with Clock = clock_at(tuesday, 12h) {
  set_time_limit(120s)
  tab = framing_before_varnishing()
  tab.resize(360, 640)
  for button in ["Save", "Fit it in", show_button(3)] {
    tab.type("Title", "Boats")
    tab.double_click(button)
    tab.press_in("Title", "enter")
    answer = tab.bounding_box("Move it anyway")
    expect 0.0 <= answer.y and answer.y + answer.height <= 640.0
    expect not tab.overflows_horizontally(css("dialog"))
  }

  expect saved_plan(tab) == sample.studio(monday)
}

test "if more work begins while the question waits, she's asked about that too"
    with Clock = clock_at(friday, 9h + 58m) {
  tab = open_with(sample.studio(monday))
  tab.click("Edit Fox in Winter")
  tab.type("Arrives", "2027-03-06")
  tab.click("Save")
  expect asked_about(tab) == ["Examining would move from Thu Mar 4, 4 pm to Mon Mar 8, 9 am."]
  wait(3m)
  tab.click("Move it anyway")
  expect asked_about(tab)[1] == "Cleaning would move from Fri Mar 5, 10 am to Mon Mar 8, 10 am."
  expect saved_plan(tab) == sample.studio(monday)
  tab.click("Move it anyway")
  expect saved_starts(tab, 5)[..2] == [at(monday + 7, 9), at(monday + 7, 10)]
}
