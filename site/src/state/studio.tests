import json
import test_tabs { BrowserTab, css, open_tab, role }
import ../helpers {
  clash_sentences, dust_clash, late_clash, open_with, saved_plan, strip_says, table_clash,
}
import ../rules/fixtures { harbor, monday, plan_of }

with test_tabs

const change_room = "Do the sanding in the front room"
const frame_sooner = "Move framing to Fri Mar 5, 1 pm"
const too_late = "The plan was changed in another tab, so that wasn’t done. This is the newer plan."

test "changes are undone and redone one at a time, and outlast a reload" {
  tab = open_tab("/")
  expect tab.is_disabled("Undo") and tab.is_disabled("Redo")
  tab.click(change_room)
  tab.click(frame_sooner)
  expect clash_sentences(tab) == [table_clash]
  tab.click("Undo")
  tab.click("Undo")
  expect clash_sentences(tab) == [dust_clash, table_clash, late_clash]
  tab.click("Redo")
  tab.reload()
  expect clash_sentences(tab) == [table_clash, late_clash]
}

type Change = push | new_step | edited_step | new_painting | edited_painting | removal | emptying

fn make(tab: BrowserTab, change: Change) {
  match change {
    :push => {
      tab.click("Varnishing the harbor scene")
      for _ in 0..13 { tab.press("right") }
      tab.click("Put down")
    }
    :new_step => {
      tab.click("Add a step to Fox in Winter")
      tab.click("Save")
    }
    :edited_step => {
      tab.double_click("Gluing the still life")
      tab.type("Hours of drying", "300")
      tab.click("Save")
    }
    :new_painting => {
      tab.click("Add painting")
      tab.type("Title", "Peonies")
      tab.click("Save")
    }
    :edited_painting => for target in ["Edit Fox in Winter", "Shapes", "Save"] { tab.click(target) }
    :removal => for target in ["Edit Fox in Winter", "Remove painting"] { tab.click(target) }
    :emptying => {
      for target in ["More", "Empty the studio", "Empty the studio"] { tab.click(target) }
    }
  }
}

test "one undo restores the whole saved plan, and one redo the whole change" {
  set_time_limit(120s)
  before = sample.studio(monday)
  tab = open_with(before)
  for change in Change.all {
    make(tab, change)
    after = saved_plan(tab)
    expect after != before and tab.is_disabled("Redo")
    tab.click("Undo")
    expect saved_plan(tab) == before and tab.is_disabled("Undo")
    tab.press_in("Redo", "ctrl+shift+z")
    expect saved_plan(tab) == after
    tab.click("Undo")
    expect saved_plan(tab) == before
    tab.click("Today")
  }
}

test "the keys still undo and redo once the button that she pressed has gone" {
  before = sample.studio(monday)
  tab = open_with(before)
  tab.click(frame_sooner)
  tab.press("ctrl+z")
  expect saved_plan(tab) == before
  make(tab, :removal)
  tab.press("ctrl+z")
  expect saved_plan(tab) == before
}

test "Ctrl+Z in a form leaves the plan, and the form, alone" {
  tab = open_tab("/")
  tab.click(change_room)
  tab.click("Edit Fox in Winter")
  tab.press_in(each("Title", "At", "Shapes"), "ctrl+z")
  expect tab.is_visible("Save") and clash_sentences(tab) == [table_clash, late_clash]
}

test "two tabs share the plan, and neither can undo the other's work" {
  (one, other) = (open_tab("/"), open_tab("/"))
  one.click(change_room)
  other.click(frame_sooner)
  expect clash_sentences(one) == [table_clash] and one.is_disabled("Undo")
  other.click("Undo")
  expect clash_sentences(one) == [table_clash, late_clash]
}

test "a tab that slept through a new painting doesn't erase it" {
  tab = open_with(sample.studio(monday))
  newer = plan_of(sample.studio(monday).paintings + [harbor([])])
  tab.store(:local, "plan", json.encode(newer), is_heard: false)
  tab.click(change_room)
  expect saved_plan(tab).paintings.size == 7 and tab.count(css(".name")) == 7
  expect strip_says(tab) == too_late
  tab.click(change_room)
  expect saved_plan(tab).paintings.size == 7 and clash_sentences(tab) == [table_clash, late_clash]
}

// Another tab saves, unheard, and then she does something in this one, which has a history.
fn expect_newer_plan_survives(act: fn(BrowserTab)) {
  tab = open_with(sample.studio(monday))
  for target in [change_room, frame_sooner, "Undo"] { tab.click(target) }
  newer = plan_of([harbor([])])
  tab.store(:local, "plan", json.encode(newer), is_heard: false)
  act(tab)
  expect saved_plan(tab) == newer and tab.count(css(".name")) == 1 and strip_says(tab) == too_late
  expect tab.is_disabled("Undo") and tab.is_disabled("Redo")
}

test "no change is saved over a plan that this tab hasn't seen" {
  set_time_limit(120s)
  change = Change.all[each(0..Change.all.size)]
  expect_newer_plan_survives(tab => make(tab, change))
}

test "no undo or redo is saved over a plan that this tab hasn't seen" {
  button = each("Undo", "Redo")
  expect_newer_plan_survives(tab => tab.click(button))
}

test "she's told if a change can't be saved" {
  tab = open_tab("/")
  tab.set_storage_full(true)
  tab.click(change_room)
  expect tab.has_text(role(:alert), "save")
  expect clash_sentences(tab) == [table_clash, late_clash]
}

test "changes that couldn't be saved aren't taken for another tab's, and are saved with the next" {
  tab = open_with(sample.studio(monday))
  tab.set_storage_full(true)
  for target in [change_room, frame_sooner, "Undo"] { tab.click(target) }
  expect clash_sentences(tab) == [table_clash, late_clash]
  tab.set_storage_full(false)
  tab.click("Redo")
  tab.reload()
  expect clash_sentences(tab) == [table_clash]
}
