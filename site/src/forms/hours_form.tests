import test_tabs { BrowserTab, css, open_tab, role, wait }
import ../helpers {
  clash_sentences, clock_at, drawn_at, dust_clash, enter_days_off, handwork_of, late_clash,
  open_with, saved_plan, strip_says, table_clash, take_off,
}
import ../rules/fixtures { at, friday, harbor, monday, off_in_march, plan_of, portrait }
import ../rules/sample
import ../rules/steps { Step }
import ../rules/treatments { Treatment }

with test_tabs

fn editing_hours() -> BrowserTab {
  tab = open_tab("/")
  tab.click("Hours")
  tab
}

test "a late start on Tuesdays pushes that morning's work, until it's undone" {
  tab = editing_hours()
  tab.type("Tuesday begins", "10 am")
  tab.click("Save")

  // The harbor scene, the fox and the orchard each have a step on a Tuesday at 9.
  expect strip_says(tab) == "Your hours are changed, and 3 steps moved to fit them."
  expect handwork_of(tab, 0)[1] == "Tue Mar 2, 10 am to noon"
  expect drawn_at(tab, ".block:has(#step-0-1)") == (224 + 20, 48)
  tab.click("Undo")
  expect handwork_of(tab, 0)[1] == "Tue Mar 2, 9 am to 11 am"
}

test "once she works on Saturdays, a step can go there" {
  tab = editing_hours()
  tab.click("Saturday")
  tab.click("Save")
  expect strip_says(tab) == "Your hours are changed, and nothing had to move."
  tab.click("Framing the nocturne")
  tab.press("right")
  expect handwork_of(tab, 4)[2] == "Sat Mar 6, 9 am to 10 am"
}

test "hours that can't work are refused with a reason" {
  tab = editing_hours()
  tab.type("Monday ends", "9 am")
  tab.click("Save")
  expect tab.has_text(role(:alert), "Monday has to end after it begins.")
  tab.type("Monday ends", "noon")
  for day in ["Tuesday", "Wednesday", "Thursday", "Friday"] { tab.click(day) }
  tab.click("Save")
  expect tab.has_text(
    role(:alert),
    "Retouching takes 4 hours in one sitting, and no working day is that long.",
  )
  tab.press("escape")
  expect not tab.is_visible("Save") and tab.is_disabled("Undo")
}

test "taking Fridays off doesn't make this morning's varnish look as if it weren't on yet" {
  tab = open_with(plan_of([
    harbor([
      Treatment.cleaning.step(at(friday - 7, 9)),
      Treatment.varnishing.step(at(monday, 9)),
      Treatment.framing.step(at(friday, 9)),
    ]),
    portrait([Step { ..Treatment.sanding.step(at(monday, 14)), place: :back_easel }]),
  ]))
  wait(3h)
  for target in ["Hours", "Friday", "Save"] { tab.click(target) }
  tab.reload()
  expect clash_sentences(tab) == [dust_clash]
  tab.click("A week earlier")
  expect handwork_of(tab, 0)
    == ["Fri Feb 26, 9 am to 11 am", "Mon Mar 1, 9 am to 11 am", "Mon Mar 8, 9 am to 10 am"]
}

test "a long sitting that's over doesn't stop her from working shorter days" {
  tab = open_with(plan_of([harbor([Treatment.lining.step(at(monday - 7, 9))])]))
  tab.click("Hours")
  tab.type("Monday ends", "noon")
  for target in ["Tuesday", "Wednesday", "Thursday", "Friday", "Save"] { tab.click(target) }
  expect not tab.is_visible("Save")
  expect strip_says(tab) == "Your hours are changed, and nothing had to move."
}

test "today keeps its old hours through any Save, until she changes its weekday"
    with Clock = clock_at(monday, 12h) {
  tab = editing_hours()
  for target in ["Monday", "Save"] { tab.click(target) }
  tab.double_click("Cleaning the harbor scene")
  tab.click("Remove step")
  before = saved_plan(tab)
  for target in ["Hours", "Save"] { tab.click(target) }
  expect saved_plan(tab) == before and clash_sentences(tab).size == 9

  for target in ["Hours", "Saturday", "Save"] { tab.click(target) }
  expect drawn_at(tab, ".shift:first-child") == (18, 8 * 24)
  expect handwork_of(tab, 1)[0] == "Mon Mar 1, 1 pm to 3 pm"
  expect handwork_of(tab, 2)[0] == "Mon Mar 1, 3 pm to 5 pm"

  for target in ["Hours", "Monday"] { tab.click(target) }
  tab.type("Monday ends", "8 pm")
  tab.click("Save")
  expect drawn_at(tab, ".shift:first-child") == (18, 11 * 24)
  expect saved_plan(tab).paintings == before.paintings
}

test "today keeps its hours if begun work needs them, and takes new ones that it fits"
    with Clock = clock_at(monday, 12h) {
  tab = editing_hours()
  tab.type("Monday begins", "11 am")
  tab.click("Save")
  expect drawn_at(tab, ".shift:first-child") == (18, 8 * 24)
  expect handwork_of(tab, 1)[2] == "Mon Mar 8, 11 am to 3 pm"

  tab.click("Hours")
  tab.type("Monday begins", "9 am")
  tab.type("Monday ends", "3 pm")
  tab.click("Save")
  expect drawn_at(tab, ".shift:first-child") == (18, 6 * 24)
  expect handwork_of(tab, 2)[0] == "Tue Mar 2, 9 am to 11 am"
  expect handwork_of(tab, 1)[0] == "Mon Mar 1, 1 pm to 3 pm"
  expect handwork_of(tab, 1)[2] == "Mon Mar 8, 11 am to 3 pm"
}

fn add_days_off(tab: BrowserTab, first: Str, last: Str = "") {
  enter_days_off(tab, first, last: last)
  tab.click("Add")
}

fn listed(tab: BrowserTab) -> List<Text> { tab.texts(css("#days-off li span")) }

// A day that she doesn't work is headed by its weekday alone.
fn heading(tab: BrowserTab, date_in_march: Int) -> Text {
  tab.texts(css(".day"))[date_in_march - 1]
}

test "a day off pushes its handwork, lets drying carry on, and is one undo" {
  tab = editing_hours()
  add_days_off(tab, "2027-03-11")
  tab.click("Save")
  expect strip_says(tab) == "Your hours are changed, and 1 step moved to fit them."
  expect handwork_of(tab, 3)[2] == "Fri Mar 12, 9 am to 1 pm"
  expect tab.attribute(css("#step-1-3"), "data-tip")?.ends_with("Dry by Thu Mar 11, 4 pm") == true
  expect clash_sentences(tab)[3..]
    == ["Lining the orchard needs your hands while you’re still varnishing the still life."]
  expect tab.is_visible("Fri Mar 12, 9 am to 11 am")
  expect heading(tab, 11) == "Thu" and tab.count(css(".day.off")) == 9
  expect drawn_at(tab, ".block:has(#step-3-2)") == (8 * 224 + 3 * 48 + 18, 96)
  tab.click("Undo")
  expect saved_plan(tab) == sample.studio(monday) and tab.is_disabled("Undo")
  expect heading(tab, 11) == "Thu Mar 11"
}

test "stretches that touch are listed as one, and move only the steps in them" {
  tab = editing_hours()
  add_days_off(tab, "2027-03-15", last: "2027-03-21")
  add_days_off(tab, "2027-03-22", last: "2027-03-26")
  expect listed(tab) == ["Mon Mar 15 to Fri Mar 26"] and tab.stored(:local, "plan") is none
  tab.click("Save")
  var expected = copy sample.studio(monday).paintings
  expected[3].steps[3].start = at(monday + 28, 9)
  expected[5].steps[3].start = at(monday + 28, 9)
  expected[5].steps[4].start = at(monday + 29, 9)
  expect saved_plan(tab).paintings == expected
  expect strip_says(tab) == "Your hours are changed, and 3 steps moved to fit them."
  expect clash_sentences(tab)[3..] == [
    "The orchard won’t be ready until 11 days 23 hours after its owner comes for it.",
    "The fox won’t be ready until 9 days 1 hour after its owner comes for it.",
    "Consolidating the fox needs your hands while you’re still varnishing the orchard.",
  ]
}

test "days off are listed in date order, and Remove takes out just its own" {
  tab = editing_hours()
  expect listed(tab) == []
  add_days_off(tab, "2027-12-27", last: "2028-01-03")
  add_days_off(tab, "2027-03-11", last: "2027-03-11")
  add_days_off(tab, "2027-04-02")
  expect listed(tab) == ["Thu Mar 11", "Fri Apr 2", "Mon Dec 27 to Mon Jan 3, 2028"]
  expect tab.value("First day") == ""
  tab.click("Remove Fri Apr 2")
  expect tab.is_focused(css("#days-off"))
  for target in ["Save", "Hours"] { tab.click(target) }
  expect listed(tab) == ["Thu Mar 11", "Mon Dec 27 to Mon Jan 3, 2028"]
}

test "dates that make no stretch are refused by Add and by Save, and Cancel changes nothing" {
  set_time_limit(120s)
  (first, reason) = each(
    ("2027-03-12", "The last day off can’t be before the first."),
    ("", "Days off need a first day."),
  )
  tab = editing_hours()
  enter_days_off(tab, first, last: "2027-03-10")
  tab.click(each("Add", "Save"))
  expect tab.texts(role(:alert)) == [reason] and listed(tab) == []
  add_days_off(tab, "2027-03-11")
  expect tab.count(role(:alert)) == 0 and listed(tab) == ["Thu Mar 11"]
  tab.click("Cancel")
  expect tab.stored(:local, "plan") is none and tab.is_disabled("Undo")
  tab.click("Hours")
  expect listed(tab) == []
}

test "a last day that's off the calendar isn't taken for a blank one" {
  tab = editing_hours()
  enter_days_off(tab, "2027-03-11", last: "2200-01-01")
  tab.click(each("Add", "Save"))
  expect listed(tab) == [] and tab.is_visible("Save") and tab.stored(:local, "plan") is none
}

test "days off that can't be taken are refused with a reason, and so is the week beside them" {
  (first, last, reason) = each(
    (
      "2027-02-27",
      "2027-03-05",
      "Cleaning the harbor scene has already begun on Mon Mar 1, so that can’t be a day off.",
    ),
    ("2027-03-16", "2199-12-31", "Varnishing would run off the end of the calendar."),
  )
  tab = open_tab("/")
  wait(1h)
  for target in ["Hours", "Saturday"] { tab.click(target) }
  enter_days_off(tab, first, last: last)
  tab.click("Save")
  expect tab.texts(role(:alert)) == [reason] and listed(tab) == []
  expect tab.stored(:local, "plan") is none
}

test "a Saturday off stays off when she begins to work on Saturdays" {
  tab = editing_hours()
  add_days_off(tab, "2027-03-06")
  tab.click("Save")
  expect strip_says(tab) == "Your hours are changed, and nothing had to move."
  tab.click("Hours")
  expect listed(tab) == ["Sat Mar 6"]
  for target in ["Saturday", "Save"] { tab.click(target) }
  expect heading(tab, 6) == "Sat" and heading(tab, 13) == "Sat Mar 13"
  expect saved_plan(tab).hours.days_off == off_in_march([(6, 6)])
}

test "a collection on a day off stays, and gets no warning" {
  tab = open_tab("/")
  take_off(tab, "2027-03-22")
  expect saved_plan(tab).paintings == sample.studio(monday).paintings
  expect tab.texts(css(".name small"))[5] == "Due Mon Mar 22, noon"
  expect clash_sentences(tab) == [dust_clash, table_clash, late_clash]
}

test "a stretch that's added comes into sight, even in a short window or on a phone" {
  tab = editing_hours()
  (width, height) = each((1280, 600), (360, 640))
  tab.resize(width, height)
  for date in ["2027-03-11", "2027-04-02", "2027-05-03"] { add_days_off(tab, date) }
  row = tab.bounding_box("Remove Mon May 3")
  expect row.y + row.height <= tab.bounding_box(css("#editor footer")).y
  expect not tab.overflows_horizontally(css("dialog.editor"))
}

test "a day off outlasts a new week, a reload and a copy, and removing it pulls nothing back" {
  tab = open_tab("/")
  take_off(tab, "2027-03-11")
  for target in ["Hours", "Saturday", "Save"] { tab.click(target) }
  tab.reload()
  expect heading(tab, 11) == "Thu" and heading(tab, 13) == "Sat Mar 13"
  for target in ["More", "Download a copy"] { tab.click(target) }

  laptop = open_tab("/", browser: "laptop")
  laptop.add_file("copy.json", "application/json", tab.downloads()[0].body)
  for target in ["More", "Open a copy…"] { laptop.click(target) }
  laptop.type("A copy that you downloaded", "copy.json")
  expect heading(laptop, 11) == "Thu"
  for target in ["Hours", "Remove Thu Mar 11", "Save"] { laptop.click(target) }
  expect heading(laptop, 11) == "Thu Mar 11"
    and strip_says(laptop) == "Your hours are changed, and nothing had to move."
  expect saved_plan(laptop).hours.shift_on(monday + 10)
    == Shift { is_worked: true, opens: 18, closes: 34 }
  expect handwork_of(laptop, 3)[2] == "Fri Mar 12, 9 am to 1 pm"
}
