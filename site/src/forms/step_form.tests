import test_tabs { BrowserTab, css, open_tab, role }
import ../helpers {
  clash_sentences, handwork_of, late_clash, open_with, saved_plan, strip_says, table_clash,
}
import ../rules/fixtures { at, harbor, monday, plan_of }
import ../rules/sample

with test_tabs

fn editing_varnish() -> BrowserTab {
  tab = open_tab("/")
  tab.click("Varnishing the harbor scene")
  tab.click("Edit")
  tab
}

test "a longer drying time pushes the next step" {
  tab = editing_varnish()
  expect tab.value("Hours of drying") == "48"
  tab.type("Hours of drying", "72.5")
  expect tab.is_visible("That’s 3 days ½ hour.")
  tab.click("Save")
  expect handwork_of(tab, 0)[2] == "Fri Mar 5, 11:30 am to 12:30 pm"
  expect strip_says(tab)
    == "Varnishing the harbor scene is booked for Tue Mar 2, 9 am to 11 am. That pushes 1 later step along."
}

test "the sentences follow a step's name and its demands" {
  tab = open_tab("/")
  tab.double_click("Sanding the portrait")
  tab.type("What you’re doing", " steaming ")
  tab.type("The air while you work", "Damp")
  tab.click("Save")
  expect clash_sentences(tab)[0]
    == "Steaming the portrait dampens the air while the harbor scene is tacky."
  tab.double_click("Varnishing the harbor scene")
  tab.click(role(:checkbox))
  tab.click("Save")
  expect clash_sentences(tab) == [table_clash, late_clash]
}

test "a start that's typed for a Saturday goes to Monday, and the calendar follows it" {
  tab = editing_varnish()
  tab.type("Starts", "2027-06-05")
  tab.type("Handwork", "3 hours")
  tab.click("Save")
  expect strip_says(tab).contains("booked for Mon Jun 7, 9 am to noon.")
  expect tab.bounding_box(css("#step-0-1")).x - tab.bounding_box(css("#scroller")).x == 18.0
}

test "a form with a mistake isn't saved, and Cancel forgets it" {
  set_time_limit(120s)
  (field, entry) = each(
    ("What you’re doing", "  "),
    ("Hours of drying", ""),
    ("Hours of drying", "-1"),
    ("Hours of drying", "1.2"),
    ("Hours of drying", "9000"),
    ("Starts", ""),
    ("Starts", "2200-01-01"),
  )
  tab = editing_varnish()
  tab.type(field, entry)
  tab.click("Save")
  expect tab.is_visible("Save")
  tab.click("Cancel")
  expect not tab.is_visible("Save") and tab.is_disabled("Undo")
}

test "a push off the end of the calendar is refused" {
  tab = editing_varnish()
  tab.type("Starts", "2199-12-31")
  tab.click("Save")
  expect tab.is_visible("Framing would run off the end of the calendar.")
}

test "a new step goes in the first safe place" {
  tab = open_tab("/")
  tab.click("Add a step to Mrs. Aldous in Red")
  tab.type("Start from", "Framing")
  tab.type("Handwork", "2 hours")
  tab.click("Save")

  // The varnish is dry on Thursday at 4, and on Friday she's busy with the still life until 11.
  expect strip_says(tab) == "Framing the portrait is booked for Fri Mar 12, 11 am to 1 pm."
}

test "a new step isn't booked into the past, however long ago the last one dried" {
  tab = open_with(plan_of([harbor([Treatment.examining.step(at(monday - 7, 9))])]))
  tab.click("Add a step to Harbor")
  tab.click("Save")
  expect strip_says(tab)
    == "Cleaning the harbor scene is booked for Mon Mar 1, 9:30 am to 11:30 am."
}

test "a step's place and time of day are saved, and nothing else changes" {
  var expected = copy sample.studio(monday).paintings
  expected[0].steps[1].place = :flat_table
  expected[0].steps[1].start = at(monday + 1, 10, minute: 30)
  tab = editing_varnish()
  tab.type("Where it stays", "Flat table, front room")
  tab.type("At", "10:30 am")
  tab.click("Save")
  expect saved_plan(tab).paintings == expected
}

test "a removed step comes back with undo" {
  tab = editing_varnish()
  tab.click("Remove step")
  expect tab.texts(css("#track-0 .caption")) == ["Cleaning", "Framing"]
  tab.click("Undo")
  expect tab.texts(css("#track-0 .caption")) == ["Cleaning", "Varnishing", "Framing"]
}

test "a form closes if another tab removes its step" {
  (tab, other) = (open_tab("/"), open_tab("/"))
  for each_tab in [tab, other] { each_tab.double_click("Framing the harbor scene") }
  other.click("Remove step")
  expect not tab.is_visible("Save") and strip_says(tab) == "The plan was changed in another tab."
}
