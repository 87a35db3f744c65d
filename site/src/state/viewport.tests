import test_tabs { BrowserTab, css, open_tab }
import ../helpers {
  days_and_hours, drawn_at, is_below_strip, open_with, show_button, strip_says, take_off,
}
import ../rules/fixtures { at, harbor, monday, plan_of }
import ../rules/hours { Hours, Shift }
import ../rules/plan { Plan }
import ../rules/steps { Step }
import ../rules/treatments { Treatment }

with test_tabs

fn scrolled_by(tab: BrowserTab) -> F64 {
  tab.bounding_box(css("#scroller")).x - tab.bounding_box(css("#sheet")).x
}

test "she can turn the weeks, and come back to today" {
  tab = open_tab("/")
  tab.click("A week later")
  expect tab.texts(css(".day"))[0] == "Mon Mar 8" and tab.count(css("#track-0 .block")) == 0
  tab.click("Today")
  expect tab.texts(css(".day"))[0] == "Mon Mar 1" and tab.count(css("#track-0 .block")) == 3
}

test "a clash's time scrolls to it, and zooming keeps that day in sight" {
  tab = open_tab("/")
  tab.click("Days")
  tab.click("Fri Mar 5, 2 pm to 5 pm")
  expect scrolled_by(tab) == 4.0 * 448.0
  tab.click("Fortnight")
  expect scrolled_by(tab) == 4.0 * 112.0
  expect drawn_at(tab, ".block:has(#step-0-1)") == (112 + 9, 24)
}

test "turning the weeks shows the same weekday, even where days off make a week narrow" {
  tab = open_tab("/")
  take_off(tab, "2027-03-08", last: "2027-03-10")
  for target in ["Days", "Fri Mar 5, 2 pm to 5 pm"] { tab.click(target) }
  expect scrolled_by(tab) == 4.0 * 448.0
  tab.click("A week later")
  expect scrolled_by(tab) == 3.0 * 96.0 + 448.0
  tab.click("A week earlier")
  expect scrolled_by(tab) == 4.0 * 448.0
}

test "the past is never lit, though she can record work there" {
  tab = open_tab("/")
  tab.click("Cleaning the harbor scene")
  tab.click("A week earlier")
  tab.press("left")
  expect strip_says(tab) == "It’s safe here." and tab.is_disabled("Earlier safe place")
  for _ in 0..2 {
    tab.press("left")
    expect strip_says(tab) == "This time has already passed."
  }

  tab.click("Put down")
  expect strip_says(tab) == "Cleaning the harbor scene now starts Fri Feb 26, 3 pm."
}

fn link_of(clash: Int) -> Text { css(".clashes li:nth-child({clash + 1}) .link") }

fn fit_below_strip(tab: BrowserTab, targets: [Text], window_height: Int) -> Bool {
  boxes = targets.map(target => tab.bounding_box(target))
  room = F64(window_height) - tab.bounding_box(css(".strip")).height
  boxes.all(upper => boxes.all(lower => lower.y + lower.height - upper.y <= room))
}

test "a link shows the first row that's named, then the other, then the days, as far as they fit" {
  set_time_limit(180s)

  // The rows of each day's clash, in the order that its sentence names them. The last is a
  // lateness.
  named: List<List<Int>> = [[1, 0], [2, 13], [12, 3], [6, 4], [7, 11], [5]]
  var paintings = List.filled(14, harbor([]))
  for day, rows in named[..5] {
    paintings[rows[0]].steps = [Treatment.examining.step(at(monday + day, 11))]
    paintings[rows[1]].steps = [Treatment.cleaning.step(at(monday + day, 10))]
  }

  paintings[5] = harbor([Treatment.framing.step(at(monday + 7, 9))], collection: at(monday + 7, 9))
  tab = open_with(plan_of(paintings))
  for (width, height) in [
    (390, 800), (360, 500), (640, 260), (800, 400), (1366, 650), (1920, 1000),
  ] {
    tab.resize(width, height)
    for clash, rows in named {
      tab.press_in(link_of(clash), "enter")
      var wanted = List<Text>()
      for target in rows.map(row => css("#track-{row}")) + [days_and_hours] {
        if fit_below_strip(tab, wanted + [target], height) { wanted.push(target) }
      }

      expect wanted[0] == css("#track-{rows[0]}")
      for target in wanted { expect is_below_strip(tab, target, height) }
    }
  }
}

// Whether this begins among the hours in sight, with enough of them after it to be noticed.
fn starts_in_sight(tab: BrowserTab, target: Str) -> Bool {
  (box, hours) = (tab.bounding_box(target), tab.bounding_box(css("#scroller")))
  hours.x <= box.x and box.x + 12.0 <= hours.x + hours.width
}

test "on a phone at the Days zoom, a link reaches an afternoon clash" {
  tab = open_tab("/")
  tab.resize(360, 740)
  for target in ["Days", "Fri Mar 5, 2 pm to 5 pm"] { tab.tap(target) }
  expect starts_in_sight(tab, css("#track-4 .clash-mark"))
  expect is_below_strip(tab, css("#track-4"), 740)
}

test "on a phone at the Days zoom, a step that's saved for the afternoon is in sight" {
  tab = open_tab("/")
  tab.resize(390, 800)
  tab.click("Days")
  tab.double_click("Framing the harbor scene")
  tab.type("Starts", "2027-03-08")
  tab.type("At", "4 pm")
  tab.click("Save")
  expect starts_in_sight(tab, "Framing the harbor scene")
  expect is_below_strip(tab, "Framing the harbor scene", 800)
}

// She works all hours but at weekends. Each painting has one step, and is late from its collection.
fn open_round_the_clock() -> BrowserTab {
  var hours = Hours.nine_to_five()
  for edit shift in hours.shifts { shift = Shift { ..shift, opens: 0, closes: 48 } }
  var plan = Plan(hours)
  for (start, work, collection) in [
    (at(monday + 1, 0), 48, at(monday + 1, 16)),
    (at(monday + 4, 23, minute: 30), 1, at(monday + 5, 23)),
    (at(monday + 25, 14), 16, at(monday + 27, 23, minute: 30)),
    (at(monday + 92, 16), 2, at(monday + 92, 23, minute: 30)),
  ] {
    plan.add_painting(
      harbor([Step { name: "Gluing", start, work, wait: 144 }], collection: collection)
    )
  }

  open_with(plan)
}

test "after a link, a Show or a step's Save, the start is in sight, at any zoom and width" {
  set_time_limit(180s)
  (label, width) = (each("Days", "Week", "Fortnight"), each(320, 1280))
  tab = open_round_the_clock()
  tab.resize(width, 300)
  tab.click(label)
  for row in 0..4 {
    (mark, block) = (css("#track-{row} .clash-mark"), css("#step-{row}-0"))
    tab.click("Today")
    tab.press_in(link_of(row), "enter")
    expect starts_in_sight(tab, mark) and is_below_strip(tab, mark, 300)

    tab.click("Today")
    tab.click(css("#name-{row} .plain"))
    tab.press_in(show_button(1), "enter")
    expect starts_in_sight(tab, block) and is_below_strip(tab, block, 300)

    // With the step in her hand, she scrolls its start just out of sight, and its row well out.
    tab.press("enter")
    past_start = tab.bounding_box(block).x - tab.bounding_box(css("#scroller")).x + 2.0
    tab.scroll_by(css("#scroller"), past_start, 0.0)
    tab.scroll_by(css(".strip"), 0.0, if row < 2 { 200.0 } else { -2000.0 })
    for target in ["Edit", "Save"] { tab.click(target) }
    expect starts_in_sight(tab, block) and is_below_strip(tab, block, 300)
  }
}

test "a new step is in sight once it's saved, and one that's in sight already scrolls nothing" {
  tab = open_tab("/")
  tab.resize(360, 500)
  for target in ["Days", "Add a step to Fox in Winter", "Save"] { tab.click(target) }
  block = css("#step-5-5")
  expect starts_in_sight(tab, block) and is_below_strip(tab, block, 500)
  before = tab.bounding_box(css("#sheet"))
  tab.press_in(block, "enter")
  for target in ["Edit", "Save"] { tab.click(target) }
  expect tab.bounding_box(css("#sheet")) == before
}
