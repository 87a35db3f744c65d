import json
import test_tabs { BrowserTab, css, open_tab }
import ../helpers {
  clash_sentences, drawn_at, dust_clash, handwork_of, late_clash, open_with, saved_plan, strip_says,
  table_clash, take_off,
}
import ../rules/fixtures { at, friday, monday, plan_of }
import ../rules/sample

with test_tabs

const varnishing = "Varnishing the harbor scene"

fn calendar_of(tab: BrowserTab) -> List<List<Text>> {
  List.filled_by(6, track => handwork_of(tab, track))
}

test "picking up a step lights its safe places, and a click puts it in one" {
  tab = open_tab("/")
  tab.click("Framing the nocturne")

  // The retouching is dry on Friday at 1, and the owner comes at 2.
  expect drawn_at(tab, "#track-4 .glow") == (4 * 224 + 18 + 4 * 24, 24)
  expect tab.count(css(".dot")) == 1 and drawn_at(tab, ".dot").0 == drawn_at(tab, ".glow").0
  tab.click("Safe: Fri Mar 5, 1 pm to 2 pm")
  expect strip_says(tab) == "Framing the nocturne now starts Fri Mar 5, 1 pm."
  expect tab.count(css(".glow")) == 0 and clash_sentences(tab).size == 2
}

test "a click in a wide glow takes the start under it, or the last that fits" {
  (x, expected) = each(
    (26.0, "Thu Mar 4, 2 pm to 4 pm"),
    (14.0, "Thu Mar 4, 1:30 pm to 3:30 pm"),
    (68.0, "Thu Mar 4, 2 pm to 4 pm"),
  )
  glow = "Safe: Thu Mar 4, 1 pm to 4 pm"
  tab = open_tab("/")
  tab.click("Sanding the portrait")
  tab.point_at(glow, x, 10.0)
  tab.pointer_down()
  tab.pointer_up()
  expect handwork_of(tab, 1)[1] == expected and not clash_sentences(tab).has(dust_clash)
}

test "a step that has no safe place says so" {
  tab = open_tab("/")
  tab.click("Retouching the nocturne")
  tab.press("right")
  tab.press("enter")
  tab.click("Framing the nocturne")
  expect tab.count(css(".glow")) == 0 and tab.is_disabled("Later safe place")
  expect strip_says(tab)
    == "{late_clash} Nowhere in these weeks is safe, so something else has to change."
}

test "a move pushes only that painting's later steps, and one undo puts them all back" {
  tab = open_tab("/")
  before = calendar_of(tab)
  tab.press_in("Cleaning the harbor scene", "enter")
  for _ in 0..20 { tab.press("right") }
  tab.press("enter")
  expect strip_says(tab)
    == "Cleaning the harbor scene now starts Tue Mar 2, 1:30 pm. That pushes 2 later steps along."
  expect handwork_of(tab, 0)
    == ["Tue Mar 2, 1:30 pm to 3:30 pm", "Wed Mar 3, 9 am to 11 am", "Fri Mar 5, 11 am to noon"]
  for track in 1..6 { expect handwork_of(tab, track) == before[track] }

  tab.press("ctrl+z")
  expect handwork_of(tab, 0) == before[0] and tab.is_disabled("Undo")
  expect not tab.is_visible("Put down")
}

test "an undo with the step still in her hand puts that push back, and not the change before it" {
  tab = open_tab("/")
  tab.click("Move framing to Fri Mar 5, 1 pm")
  tab.click(varnishing)
  for _ in 0..13 { tab.press("right") }
  tab.press("ctrl+z")
  expect handwork_of(tab, 0)[1..] == ["Tue Mar 2, 9 am to 11 am", "Fri Mar 5, 9 am to 10 am"]
  expect clash_sentences(tab) == [dust_clash, table_clash]
}

test "one undo gives back the calendar from before a move, whether or not it's been put down" {
  set_time_limit(120s)
  (has_history, is_put_down) = (each(false, true), each(false, true))
  tab = open_tab("/")
  if has_history { tab.click("Move framing to Fri Mar 5, 1 pm") }
  before = calendar_of(tab)
  for by_key in [true, false] {
    for target in [varnishing, "Later safe place"] { tab.click(target) }
    if is_put_down { tab.click("Put down") }
    expect handwork_of(tab, 0) != before[0]
    if by_key { tab.press("ctrl+z") } else { tab.click("Undo") }
    expect calendar_of(tab) == before and tab.is_enabled("Undo") == has_history
  }
}

test "as after any other change, there's nothing to redo once the step in her hand has moved" {
  tab = open_tab("/")
  for target in ["Move framing to Fri Mar 5, 1 pm", "Undo", varnishing] { tab.click(target) }
  expect tab.is_enabled("Redo")
  tab.press("right")
  moved = calendar_of(tab)
  tab.press("ctrl+shift+z")
  expect calendar_of(tab) == moved and tab.is_disabled("Redo")
}

test "a move isn't lost when she picks up the next step" {
  tab = open_tab("/")
  for target in ["Framing the nocturne", "Earlier safe place"] { tab.click(target) }
  expect clash_sentences(tab) == [dust_clash, table_clash]
  tab.click("Sanding the portrait")
  expect clash_sentences(tab) == [dust_clash, table_clash] and strip_says(tab) == dust_clash
}

fn with_framing_moved() -> BrowserTab {
  tab = open_with(sample.studio(monday))
  for target in ["Framing the nocturne", "Earlier safe place"] { tab.click(target) }
  tab
}

fn has_framing_moved(plan: Plan) -> Bool { plan.paintings[4].steps[2].start == at(friday, 13) }

const detours: List<List<Text>> = [
  ["Days", "A week later", "Today", "Put down"],
  ["Retouching the nocturne", "Put back"],
  ["Edit", "Cancel"],
  ["Hours", "Cancel"],
  ["Add painting", "Cancel"],
  ["Edit Fox in Winter", "Shapes", "Save"],
  ["Add a step to Fox in Winter", "Save", "Undo"],
  ["More", "Empty the studio", "Empty the studio", "Undo"],
  ["More", "Bring back the sample", "Bring back the sample", "Undo"],
]

test "a move in her hand is kept, whatever she goes on to do" {
  set_time_limit(180s)
  detour = detours[each(0..detours.size)]
  tab = with_framing_moved()
  for target in detour { tab.click(target) }
  expect has_framing_moved(saved_plan(tab))
}

test "a clash's link leaves the step in her hand, and saves nothing" {
  tab = open_tab("/")
  for target in ["Sanding the portrait", "Later safe place", "Fri Mar 5, 2 pm to 5 pm"] {
    tab.click(target)
  }

  expect tab.texts(css(".strip b")) == ["Sanding the portrait · Thu Mar 4, 1 pm to 3 pm"]
  expect tab.stored(:local, "plan") is none
  tab.click("Put back")
  expect clash_sentences(tab) == [dust_clash, table_clash, late_clash]
  expect tab.stored(:local, "plan") is none
}

test "a downloaded copy has the move that's in her hand" {
  tab = with_framing_moved()
  for target in ["More", "Download a copy"] { tab.click(target) }
  expect json.try_decode<Plan>(tab.downloads()[0].text()) is some(plan) and has_framing_moved(plan)
}

test "if her move finds that the plan has changed, what she clicked next is dropped too" {
  target = each("Edit", "Edit Fox in Winter", "Sanding the portrait")
  tab = with_framing_moved()
  tab.store(:local, "plan", json.encode(plan_of([])), is_heard: false)
  tab.click(target)
  expect tab.is_visible("A quiet studio")
    and not tab.is_visible("Save")
    and not tab.is_visible("Put down")
}

test "pushed steps spring back if she returns to where she began" {
  tab = open_tab("/")
  tab.click(varnishing)
  for _ in 0..13 { tab.press("right") }
  expect handwork_of(tab, 0)[2] == "Fri Mar 5, 11 am to noon"
  for _ in 0..13 { tab.press("left") }
  tab.click("Put down")
  expect handwork_of(tab, 0)[2] == "Fri Mar 5, 9 am to 10 am" and tab.is_disabled("Undo")
}

test "a step can't be moved into the wait before it" {
  tab = open_tab("/")
  tab.click(varnishing)
  tab.press("left")
  expect handwork_of(tab, 0)[1] == "Tue Mar 2, 9 am to 11 am"
}

test "she can hop to a safe place, and Escape puts the step back" {
  tab = open_tab("/")
  tab.click("Examining the orchard")
  tab.press("shift+left")
  expect handwork_of(tab, 3)[0] == "Mon Mar 1, noon to 1 pm"
    and strip_says(tab) == "It’s safe here."
  tab.press("left")
  expect strip_says(tab)
    == "Examining the orchard needs your hands while you’re still cleaning the harbor scene."
  tab.press("escape")
  expect handwork_of(tab, 3)[0] == "Tue Mar 2, 11 am to noon" and tab.is_disabled("Undo")
}

test "a change in another tab takes the step out of her hand for good" {
  (tab, other) = (open_tab("/"), open_tab("/"))
  tab.click(varnishing)
  tab.press("right")
  other.click("Do the sanding in the front room")
  other.click("Undo")
  expect not tab.is_visible("Put down") and handwork_of(tab, 0)[1] == "Tue Mar 2, 9 am to 11 am"
}

test "the focus returns to a step that's put back" {
  tab = open_tab("/")
  tab.click(varnishing)
  tab.click("Later safe place")
  tab.click("Put back")
  expect tab.is_focused(varnishing) and tab.is_disabled("Undo")
}

test "a place that's unsafe only for a pushed step says what that step runs into" {
  tab = open_tab("/")
  tab.click("Examining the orchard")
  for _ in 0..19 { tab.press("right") }
  expect handwork_of(tab, 3)[..2] == ["Wed Mar 3, 1 pm to 2 pm", "Wed Mar 3, 2 pm to 4 pm"]
  expect strip_says(tab) == table_clash
}

test "nothing is lit on a day off, and an arrow hops over it" {
  tab = open_tab("/")
  on_that_day = css(`.glow [aria-label^="Safe: Thu Mar 11"]`)
  tab.click("Filling the fox")
  expect tab.attribute(on_that_day, "aria-label") == "Safe: Thu Mar 11, 1 pm to 5 pm"
  take_off(tab, "2027-03-11")
  tab.click("Filling the fox")
  expect tab.count(on_that_day) == 0 and tab.count(css(".glow")) > 0
  for target in ["Put back", "Lining the orchard"] { tab.click(target) }
  tab.press("left")
  expect handwork_of(tab, 3)[2] == "Wed Mar 10, 1 pm to 5 pm"
}
