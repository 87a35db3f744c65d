import json
import test_tabs { BrowserTab, css, open_blank_tab, open_tab, role }
import ../helpers { choose, choose_and_agree, clash_sentences, late_clash, table_clash }
import ../rules/fixtures { monday }
import ../rules/sample

with test_tabs

const rescue = "Download the unreadable plan"

// Takes each unreadable plan that the menu offers, and returns what was downloaded.
fn rescued_by_menu(tab: BrowserTab) -> List<Text> {
  earlier = tab.downloads().size
  tab.click("More")
  items = tab.texts(role(:menuitem)).filter(item => item.contains("unreadable"))
  tab.press("escape")
  for item in items { choose(tab, role(:menuitem, item)) }
  tab.downloads()[earlier..].map(file => file.text())
}

test "she's told if the saved plan can't be read" {
  tab = open_blank_tab()
  tab.store(:local, "plan", "not a plan")
  tab.visit("/")
  expect tab.has_text(role(:alert), "can’t be read") and tab.count(css(".name")) == 6
}

test "a plan that was cut short can be downloaded, even after her next change and a reload" {
  tab = open_tab("/")
  expect rescued_by_menu(tab) == []
  tab.click("Move framing to Fri Mar 5, 1 pm")
  expect rescued_by_menu(tab) == []
  whole = tab.stored(:local, "plan") else panic("the change is saved")
  damaged = whole[..whole.size - 5]
  tab.store(:local, "plan", damaged, is_heard: false)
  tab.reload()
  tab.click(role(:button, rescue))
  expect tab.downloads().map(file => file.text()) == [damaged]
  tab.click("Do the sanding in the front room")
  tab.reload()
  expect rescued_by_menu(tab) == [damaged] and clash_sentences(tab) == [table_clash, late_clash]
}

test "whatever was stored comes back exactly, whether or not a change has been saved since" {
  set_time_limit(120s)
  out_of_hours = json.encode(sample.studio(monday)).replace(`"opens":18`, `"opens":19`)
  damaged: Text = each("", " [ ]\r\n", "\u{feff}Étude 🦊\u{0}", out_of_hours)
  tab = open_tab("/")
  tab.store(:local, "plan", damaged)
  tab.reload()
  tab.click(role(:button, rescue))
  expect tab.downloads()[0].body == damaged.bytes and rescued_by_menu(tab) == [damaged]
  tab.set_storage_full(true)
  tab.click("Do the sanding in the front room")
  expect tab.has_text(role(:alert), "couldn't be saved") and rescued_by_menu(tab) == [damaged]
  tab.set_storage_full(false)
  choose_and_agree(tab, "Empty the studio")
  expect rescued_by_menu(tab) == [damaged] and tab.count(role(:button, rescue)) == 0
}

test "every tab offers each unreadable plan, for just as long as the browser keeps it" {
  set_time_limit(120s)
  tab = open_tab("/")
  var lost = List<Text>()
  for damaged in ["first", "second", "second", "third"] {
    // Chromium drops a tab's eleventh download in a burst, so each round has a new one.
    other = open_tab("/")
    if not lost.has(damaged) { lost.push(damaged) }
    tab.store(:local, "plan", damaged)
    tab.reload()
    tab.click(role(:button, rescue))
    expect tab.downloads().last()?.text() == damaged and rescued_by_menu(other) == lost
    tab.click("Do the sanding in the front room")
    expect rescued_by_menu(other) == lost
  }

  for key in tab.stored_keys(:local) {
    lost.retain(text => tab.stored(:local, key) != text)
    tab.store(:local, key, none, is_heard: false)
    expect rescued_by_menu(tab) == lost
  }

  expect lost.is_empty()
}

test "downloading an unreadable plan saves nothing, not even the move in her hand" {
  tab = open_tab("/")
  tab.store(:local, "plan", "damaged")
  for target in ["Framing the nocturne", "Earlier safe place", role(:button, rescue)] {
    tab.click(target)
  }

  expect rescued_by_menu(tab) == ["damaged"] and tab.is_visible("Put down")
  expect tab.stored_keys(:local) == ["plan"] and tab.stored(:local, "plan") == "damaged"
}
