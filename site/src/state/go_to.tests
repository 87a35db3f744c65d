import json
import test_tabs { BrowserTab, css, open_tab }
import ../helpers {
  clock_at, handwork_of, open_with, retype_start, saved_plan, saved_starts, show_button, strip_says,
  swap_with_next,
}
import ../rules/fixtures { at, friday, harbor, monday, plan_of, portrait, tuesday }
import ../rules/hours { Hours, Shift }
import ../rules/plan { Plan }
import ../rules/sample
import ../rules/slots
import ../rules/steps { Step }
import ../rules/treatments { Treatment }

with test_tabs

// The corner is level with the days and hours.
const days_and_hours = css(".corner")

fn link_of(clash: Int) -> Text { css(".clashes li:nth-child({clash + 1}) .link") }

// Whether all of this is in the window, and clear of the strip, which stays at its top.
fn is_below_strip(tab: BrowserTab, target: Str, window_height: Int) -> Bool {
  (box, strip) = (tab.bounding_box(target), tab.bounding_box(css(".strip")))
  strip.y + strip.height <= box.y and box.y + box.height <= F64(window_height)
}

// Whether it's below the strip, and this many pixels from its start are among the hours that show.
// Twelve are enough to be noticed.
fn is_in_sight(tab: BrowserTab, target: Str, window_height: Int, pixels: F64 = 12.0) -> Bool {
  (box, hours) = (tab.bounding_box(target), tab.bounding_box(css("#scroller")))
  is_below_strip(tab, target, window_height)
    and hours.x <= box.x
    and box.x + pixels <= hours.x + hours.width
}

// The form has gone, and the whole block is in sight, with the focus.
fn expect_shown(tab: BrowserTab, step: Str, window_height: Int = 800) {
  expect not tab.is_visible("Save") and tab.is_focused(step) and not tab.is_visible("Put down")
  expect is_in_sight(tab, step, window_height, pixels: tab.bounding_box(step).width)
}

test "on a phone, a clash's link leaves neither it nor the days under the strip" {
  tab = open_tab("/")
  tab.resize(390, 800)
  tab.click("Edit Harbor at Low Tide")
  tab.type("Collection", "2027-03-04")
  tab.click("Save")
  tab.scroll_by(css(".strip"), 0.0, 2000.0)
  tab.tap("Thu Mar 4, 3 pm to Fri Mar 5, 10 am")
  for target in [css("#track-0"), days_and_hours] { expect is_below_strip(tab, target, 800) }
}

test "with twelve paintings, a clash's link shows both of its rows, and the days" {
  later = List.filled(6, portrait([], collection: at(monday + 92, 12)))
  tab = open_with(plan_of(sample.studio(monday).paintings + later))
  tab.resize(1366, 650)
  tab.scroll_by(css(".strip"), 0.0, 2000.0)
  tab.click("Tue Mar 2, 1 pm to 3 pm")
  for target in ["Sanding the portrait", css("#track-0"), days_and_hours] {
    expect is_below_strip(tab, target, 650)
  }
}

test "on a phone at the Days zoom, a link reaches an afternoon clash" {
  tab = open_tab("/")
  tab.resize(360, 740)
  for target in ["Days", "Fri Mar 5, 2 pm to 5 pm"] { tab.tap(target) }
  expect is_in_sight(tab, css("#track-4 .clash-mark"), 740)
  expect is_below_strip(tab, css("#track-4"), 740)
}

fn fit_below_strip(tab: BrowserTab, targets: [Text], window_height: Int) -> Bool {
  boxes = targets.map(target => tab.bounding_box(target))
  room = F64(window_height) - tab.bounding_box(css(".strip")).height
  boxes.all(upper => boxes.all(lower => lower.y + lower.height - upper.y <= room))
}

test "a link shows the first row that's named, then the other, then the days, as far as they fit" {
  set_time_limit(180s)

  // The rows of each day's clash, in the order that its sentence names them. The last is a
  // lateness.
  named: List<List<Int>> = [[1, 0], [2, 13], [12, 3], [6, 4], [7, 11], [5]]
  var paintings = List.filled(14, harbor([]))
  for day, rows in named[..5] {
    paintings[rows[0]].steps = [Treatment.examining.step(at(monday + day, 11))]
    paintings[rows[1]].steps = [Treatment.cleaning.step(at(monday + day, 10))]
  }

  paintings[5] = harbor([Treatment.framing.step(at(monday + 7, 9))], collection: at(monday + 7, 9))
  tab = open_with(plan_of(paintings))
  for (width, height) in [
    (390, 800), (360, 500), (640, 260), (800, 400), (1366, 650), (1920, 1000),
  ] {
    tab.resize(width, height)
    for clash, rows in named {
      tab.press_in(link_of(clash), "enter")
      var wanted = List<Text>()
      for target in rows.map(row => css("#track-{row}")) + [days_and_hours] {
        if fit_below_strip(tab, wanted + [target], height) { wanted.push(target) }
      }

      expect wanted[0] == css("#track-{rows[0]}")
      for target in wanted { expect is_below_strip(tab, target, height) }
    }
  }
}

test "a step that's typed a year early is listed, and Show goes to it without changing anything" {
  tab = open_tab("/")
  retype_start(tab, "Examining the fox", "2026-03-04")
  for target in ["Today", "Edit Fox in Winter"] { tab.click(target) }
  expect tab.texts(css(".step-row span")) == [
    "Examining Wed Mar 4, 2026, 4 pm",
    "Cleaning Fri Mar 5, 10 am",
    "Filling Tue Mar 9, 9 am",
    "Consolidating Mon Mar 15, 2 pm",
    "Retouching Wed Mar 17, 9 am",
  ]
  tab.click(show_button(1))
  expect_shown(tab, "Examining the fox")
  expect tab.bounding_box(css(".day", text: "Wed Mar 4, 2026"))
    .overlaps(tab.bounding_box("Examining the fox"))
  tab.press("ctrl+z")
  expect saved_plan(tab) == sample.studio(monday) and tab.is_disabled("Undo")
}

test "Show reaches an only step, late in a day that's wider than a phone" {
  day = each(monday, 0, slots.day_of(slots.last_slot))
  tab = open_with(plan_of([harbor([Treatment.framing.step(at(day, 16))])]))
  tab.resize(390, 800)
  for target in ["Days", "Edit Harbor"] { tab.click(target) }
  expect not tab.overflows_horizontally(css("dialog"))
  tab.tap(show_button(1))
  expect_shown(tab, "Framing the harbor scene")
}

test "by keyboard, Show brings a step out from under the strip, and doesn't pick it up" {
  tab = open_tab("/")
  tab.resize(390, 500)
  tab.focus("Edit Harbor at Low Tide")
  tab.scroll_by(css(".strip"), 0.0, 250.0)
  tab.press("enter")
  tab.press_in(show_button(3), each("enter", "space"))
  expect_shown(tab, "Framing the harbor scene", window_height: 500)
}

test "Show saves the form as one change, and follows its step to a new place in the order" {
  tab = open_tab("/")
  tab.click("Edit Harbor at Low Tide")
  tab.type("What you call it", "the boats")
  swap_with_next(tab, 1)
  tab.click("Show Cleaning, Wed Mar 3, noon")
  expect_shown(tab, "Cleaning the boats")
  expect handwork_of(tab, 0)[1] == "Wed Mar 3, noon to 2 pm"
  tab.click("Undo")
  expect saved_plan(tab) == sample.studio(monday)
}

test "Move it anyway does what the last button would have, even if that's Show"
    with Clock = clock_at(tuesday, 12h) {
  tab = open_with(sample.studio(monday))
  tab.click("Edit Harbor at Low Tide")
  swap_with_next(tab, 2)
  for target in ["Fit it in", show_button(3), "Move it anyway"] { tab.click(target) }
  expect saved_starts(tab, 0) == [at(monday, 10), at(tuesday, 9), at(friday, 9)]
  expect_shown(tab, "Varnishing the harbor scene")
}

test "Show goes nowhere if another tab has got in first" {
  tab = open_with(plan_of([harbor([Treatment.framing.step(at(monday + 371, 9))])]))
  tab.click("Edit Harbor")
  tab.type("Title", "Boats")
  tab.store(:local, "plan", json.encode(plan_of([])), is_heard: false)
  tab.click(show_button(1))
  expect strip_says(tab).contains("so that wasn’t done")
    and tab.texts(css(".day"))[0] == "Mon Mar 1"
}

test "on a phone at the Days zoom, a step that's saved for the afternoon is in sight" {
  tab = open_tab("/")
  tab.resize(390, 800)
  tab.click("Days")
  tab.double_click("Framing the harbor scene")
  tab.type("Starts", "2027-03-08")
  tab.type("At", "4 pm")
  tab.click("Save")
  expect is_in_sight(tab, "Framing the harbor scene", 800)
}

test "a new step is in sight once it's saved, and one that's in sight already scrolls nothing" {
  tab = open_tab("/")
  tab.resize(360, 500)
  for target in ["Days", "Add a step to Fox in Winter", "Save"] { tab.click(target) }
  block = css("#step-5-5")
  expect is_in_sight(tab, block, 500)
  before = tab.bounding_box(css("#sheet"))
  tab.press_in(block, "enter")
  for target in ["Edit", "Save"] { tab.click(target) }
  expect tab.bounding_box(css("#sheet")) == before
}

test "a step's Save goes to the day that she asked for, even if another tab has got in first" {
  tab = open_with(plan_of([harbor([Treatment.framing.step(at(monday, 10))])]))
  tab.double_click("Framing the harbor scene")
  tab.type("Starts", "2027-06-14")
  tab.store(:local, "plan", json.encode(plan_of([])), is_heard: false)
  tab.click("Save")
  expect strip_says(tab).contains("so that wasn’t done")
    and tab.texts(css(".day"))[0] == "Mon Jun 7"
}

test "a link and a step's Save leave the focus on the button that she began with" {
  tab = open_tab("/")
  tab.press_in(link_of(2), "enter")
  expect tab.is_focused(link_of(2))
  for target in ["Add a step to Fox in Winter", "Save"] { tab.click(target) }
  expect tab.is_focused("Add a step to Fox in Winter")
}

// She works all hours but at weekends. Each painting has one step, and is late from its collection.
fn open_round_the_clock() -> BrowserTab {
  var hours = Hours.nine_to_five()
  for edit shift in hours.shifts { shift = Shift { ..shift, opens: 0, closes: 48 } }
  var plan = Plan(hours)
  for (start, work, collection) in [
    (at(monday + 1, 0), 48, at(monday + 1, 16)),
    (at(monday + 4, 23, minute: 30), 1, at(monday + 5, 23)),
    (at(monday + 25, 14), 16, at(monday + 27, 23, minute: 30)),
    (at(monday + 92, 16), 2, at(monday + 92, 23, minute: 30)),
  ] {
    plan.add_painting(
      harbor([Step { name: "Gluing", start, work, wait: 144 }], collection: collection)
    )
  }

  open_with(plan)
}

test "after a link, a Show or a step's Save, the start is in sight, at any zoom and width" {
  set_time_limit(180s)
  (label, width) = (each("Days", "Week", "Fortnight"), each(320, 1280))
  tab = open_round_the_clock()
  tab.resize(width, 300)
  tab.click(label)
  for row in 0..4 {
    (mark, block) = (css("#track-{row} .clash-mark"), css("#step-{row}-0"))
    tab.click("Today")
    tab.press_in(link_of(row), "enter")
    expect is_in_sight(tab, mark, 300)

    tab.click("Today")
    tab.click(css("#name-{row} .plain"))
    tab.press_in(show_button(1), "enter")
    expect is_in_sight(tab, block, 300)

    // With the step in her hand, she scrolls its start just out of sight, and its row well out.
    tab.press("enter")
    past_start = tab.bounding_box(block).x - tab.bounding_box(css("#scroller")).x + 2.0
    tab.scroll_by(css("#scroller"), past_start, 0.0)
    tab.scroll_by(css(".strip"), 0.0, if row < 2 { 200.0 } else { -2000.0 })
    for target in ["Edit", "Save"] { tab.click(target) }
    expect is_in_sight(tab, block, 300)
  }
}
