import test_tabs { BrowserTab, css, open_tab }
import ../rules/fixtures { at, friday, thursday }

with test_tabs

fn captions(tab: BrowserTab, place: Str) -> List<Text> { tab.texts(css("{place} figcaption")) }

test "the rooms begin by showing the next clash" {
  tab = open_tab("/")
  expect tab.texts(css(".rooms :is(h2, h3)"))
    == ["In the studio Tue Mar 2, 1 pm", "Front room", "Back room · dusty"]
  expect captions(tab, ".room-back .clashing")
    == ["Harbor at Low Tide: tacky", "Mrs. Aldous in Red: Sanding"]
  expect captions(tab, ".room-front") == []
}

test "they follow the pointer over a clash or the calendar" {
  tab = open_tab("/")
  tab.hover(css(".clashes li:nth-child(2)"))
  expect captions(tab, ".worktable .clashing")
    == ["Lemons and a Jug: drying", "Orchard in May: Flattening"]
  expect tab.is_visible("Front room · damp")
  tab.point_at(css("#sheet"), 18.0 + 4.0 * 24.0 + 1.0, 10.0)
  expect captions(tab, ".room-front .easels")
    == ["Harbor at Low Tide: drying", "Mrs. Aldous in Red: Filling"]
  expect tab.count(css(".clashing, .closed")) == 0
}

test "the slider looks in at night, and a step in her hand takes over" {
  tab = open_tab("/")
  tab.type("Time to look in at", "{at(thursday, 23)}")
  expect captions(tab, ".closed") == ["Lemons and a Jug: drying", "Moon over the Weir: tacky"]
  tab.click("Framing the nocturne")
  expect captions(tab, ".house") == ["Moon over the Weir: Framing", "Fox in Winter: drying"]
}

test "a painting that's removed while it's in view leaves its room" {
  tab = open_tab("/")
  tab.type("Time to look in at", "{at(friday, 11)}")
  expect captions(tab, ".house") == ["Moon over the Weir: tacky", "Fox in Winter: Cleaning"]
  tab.press_in("Edit Fox in Winter", "enter")
  tab.press_in("Remove painting", "enter")
  expect captions(tab, ".house") == ["Moon over the Weir: tacky"]
}
