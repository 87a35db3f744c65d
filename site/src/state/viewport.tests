import test_tabs { BrowserTab, css, open_tab }
import ../helpers { drawn_at, strip_says, take_off }

with test_tabs

fn scrolled_by(tab: BrowserTab) -> F64 {
  tab.bounding_box(css("#scroller")).x - tab.bounding_box(css("#sheet")).x
}

test "she can turn the weeks, and come back to today" {
  tab = open_tab("/")
  tab.click("A week later")
  expect tab.texts(css(".day"))[0] == "Mon Mar 8" and tab.count(css("#track-0 .block")) == 0
  tab.click("Today")
  expect tab.texts(css(".day"))[0] == "Mon Mar 1" and tab.count(css("#track-0 .block")) == 3
}

test "a clash's time scrolls to it, and zooming keeps that day in sight" {
  tab = open_tab("/")
  tab.click("Days")
  tab.click("Fri Mar 5, 2 pm to 5 pm")
  expect scrolled_by(tab) == 4.0 * 448.0
  tab.click("Fortnight")
  expect scrolled_by(tab) == 4.0 * 112.0
  expect drawn_at(tab, ".block:has(#step-0-1)") == (112 + 9, 24)
}

test "turning the weeks shows the same weekday, even where days off make a week narrow" {
  tab = open_tab("/")
  take_off(tab, "2027-03-08", last: "2027-03-10")
  for target in ["Days", "Fri Mar 5, 2 pm to 5 pm"] { tab.click(target) }
  expect scrolled_by(tab) == 4.0 * 448.0
  tab.click("A week later")
  expect scrolled_by(tab) == 3.0 * 96.0 + 448.0
  tab.click("A week earlier")
  expect scrolled_by(tab) == 4.0 * 448.0
}

test "the past is never lit, though she can record work there" {
  tab = open_tab("/")
  tab.click("Cleaning the harbor scene")
  tab.click("A week earlier")
  tab.press("left")
  expect strip_says(tab) == "It’s safe here." and tab.is_disabled("Earlier safe place")
  for _ in 0..2 {
    tab.press("left")
    expect strip_says(tab) == "This time has already passed."
  }

  tab.click("Put down")
  expect strip_says(tab) == "Cleaning the harbor scene now starts Fri Feb 26, 3 pm."
}
