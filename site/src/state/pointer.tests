import test_tabs { BrowserTab, css, open_tab, wait }
import ../helpers {
  asked_about, clash_sentences, clock_at, handwork_of, late_clash, open_with, saved_starts,
  table_clash,
}
import ../rules/fixtures { at, friday, monday, tuesday }
import ../rules/sample

with test_tabs

const calendar = css("#sheet")

// This is the middle of the harbor scene's varnishing, which is on Tuesday from 9 to 11.
const grab_x = 224.0 + 18.0 + 24.0
const grab_y = 80.0

const as_planned: List<Text> = [
  "Mon Mar 1, 10 am to noon",
  "Tue Mar 2, 9 am to 11 am",
  "Fri Mar 5, 9 am to 10 am",
]

fn carry_varnishing(tab: BrowserTab, distance: F64) {
  tab.point_at(calendar, grab_x, grab_y)
  tab.pointer_down()
  tab.point_at(calendar, grab_x + 10.0, grab_y)
  tab.point_at(calendar, grab_x + distance, grab_y)
}

test "a drag is one change, however far it wanders" {
  tab = open_tab("/")
  carry_varnishing(tab, 448.0)
  expect handwork_of(tab, 0)[2] == "Mon Mar 8, 9 am to 10 am"
  tab.point_at(calendar, grab_x + 224.0, 300.0)
  tab.pointer_up()
  expect handwork_of(tab, 0)[1..] == ["Wed Mar 3, 9 am to 11 am", "Fri Mar 5, 11 am to noon"]
  expect not tab.is_visible("Put down")
  tab.click("Undo")
  expect handwork_of(tab, 0) == as_planned and tab.is_disabled("Undo")
}

test "a block that's dropped in the evening lands in working hours" {
  tab = open_tab("/")
  carry_varnishing(tab, 7.0 * 24.0)
  tab.pointer_up()
  expect handwork_of(tab, 0)[1] == "Tue Mar 2, 3 pm to 5 pm" and not tab.is_visible("Put down")
}

test "a block can't be dragged into the wait before it" {
  tab = open_tab("/")
  carry_varnishing(tab, -150.0)
  tab.pointer_up()
  expect handwork_of(tab, 0) == as_planned and tab.is_disabled("Undo")
}

test "she isn't asked about a drag of work that has begun" with Clock = clock_at(tuesday, 12h) {
  tab = open_with(sample.studio(monday))

  // The calendar now begins with Tuesday.
  tab.point_at(calendar, grab_x - 224.0, grab_y)
  tab.pointer_down()
  for distance in [10.0, 6.0 * 24.0] { tab.point_at(calendar, grab_x - 224.0 + distance, grab_y) }
  tab.pointer_up()
  expect saved_starts(tab, 0)[1..] == [at(tuesday, 15), at(friday, 9)]
  expect asked_about(tab) == [] and clash_sentences(tab) == [table_clash, late_clash]
}

test "Escape ends a drag, and letting go afterward does nothing" {
  tab = open_tab("/")
  carry_varnishing(tab, each(12.0, 224.0))
  expect tab.is_visible("Put down")
  tab.press("escape")
  tab.pointer_up()
  expect handwork_of(tab, 0) == as_planned and not tab.is_visible("Put down")
}

test "a finger drags a block after resting on it, unless it's interrupted" {
  is_interrupted = each(false, true)
  tab = open_tab("/")
  tab.finger_down(calendar, grab_x, grab_y)
  wait(1s)
  tab.finger_move(calendar, grab_x + 96.0, grab_y)
  if is_interrupted { tab.cancel_touch() } else { tab.finger_up() }
  expect handwork_of(tab, 0)[1]
    == if is_interrupted { as_planned[1] } else { "Tue Mar 2, 1 pm to 3 pm" }
  expect not tab.is_visible("Put down")
}

test "holding a block at the edge scrolls the calendar under it" {
  tab = open_tab("/")
  carry_varnishing(tab, tab.bounding_box(css("#scroller")).width - grab_x - 5.0)
  at_the_edge = handwork_of(tab, 0)[1]
  wait(1s)
  expect handwork_of(tab, 0)[1] != at_the_edge
}
