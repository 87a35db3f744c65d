import test_tabs { css, open_blank_tab, open_tab, role }
import ../helpers { clash_sentences, dust_clash, late_clash, table_clash }

with test_tabs

const change_room = "Do the sanding in the front room"
const frame_sooner = "Move framing to Fri Mar 5, 1 pm"

test "changes are undone and redone one at a time, and outlast a reload" {
  tab = open_tab("/")
  expect tab.is_disabled("Undo") and tab.is_disabled("Redo")
  tab.click(change_room)
  tab.click(frame_sooner)
  expect clash_sentences(tab) == [table_clash]
  tab.click("Undo")
  tab.click("Undo")
  expect clash_sentences(tab) == [dust_clash, table_clash, late_clash]
  tab.click("Redo")
  tab.reload()
  expect clash_sentences(tab) == [table_clash, late_clash]
}

test "two tabs share the plan, and neither can undo the other's work" {
  (one, other) = (open_tab("/"), open_tab("/"))
  one.click(change_room)
  other.click(frame_sooner)
  expect clash_sentences(one) == [table_clash] and one.is_disabled("Undo")
  other.click("Undo")
  expect clash_sentences(one) == [table_clash, late_clash]
}

test "she's told if the saved plan can't be read" {
  tab = open_blank_tab()
  tab.store(:local, "plan", "not a plan")
  tab.visit("/")
  expect tab.has_text(role(:alert), "can’t be read") and tab.count(css(".name")) == 6
}

test "she's told if a change can't be saved" {
  tab = open_tab("/")
  tab.set_storage_full(true)
  tab.click(change_room)
  expect tab.has_text(role(:alert), "save")
  expect clash_sentences(tab) == [table_clash, late_clash]
}
