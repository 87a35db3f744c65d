import test_tabs { BrowserTab, css, wait }
import ../helpers {
  clash_sentences, clock_at, drawn_at, dust_clash, late_clash, offers, open_with, strip_says,
  table_clash,
}
import ../rules/fixtures { friday, monday, tuesday }
import ../rules/sample

with test_tabs

const for_the_dust: List<Text> = [
  "Do the sanding in the front room",
  "Move sanding to Thu Mar 4, 1 pm",
]

const for_the_others: List<Text> = [
  "Move flattening to Fri Mar 5, 1 pm",
  "Move framing to Fri Mar 5, 1 pm",
]

test "from its first minute, work is offered neither another time nor another room"
    with Clock = clock_at(tuesday, 12h + 59m + 40s) {
  tab = open_with(sample.studio(monday))
  expect offers(tab) == for_the_dust + for_the_others
  for pause in [21s, 29m] {
    wait(pause)
    expect clash_sentences(tab) == [dust_clash, table_clash, late_clash]
    expect offers(tab) == for_the_others
  }
}

test "the passing half hour isn't offered, lit or called safe, though she can put a step there"
    with Clock = clock_at(friday, 12h + 59m) {
  tab = open_with(sample.studio(monday))
  expect offers(tab) == ["Move framing to Fri Mar 5, 1 pm"]
  tab.click("Framing the nocturne")
  expect tab.count(css(".dot")) == 1 and tab.is_visible("Safe: Fri Mar 5, 1 pm to 2 pm")
  tab.click("Put back")

  wait(30m)
  expect clash_sentences(tab) == [late_clash]
  expect offers(tab) == ["Promise the nocturne for Fri Mar 5, 2:30 pm"]
  tab.click("Framing the nocturne")
  expect tab.count(css(".dot, .glow")) == 0 and tab.is_disabled("Earlier safe place")
  expect strip_says(tab)
    == "{late_clash} Nowhere in these weeks is safe, so something else has to change."
  for _ in 0..6 { tab.press("left") }
  expect strip_says(tab) == "This time has already passed."
  tab.click("Put down")
  expect strip_says(tab) == "Framing the nocturne now starts Fri Mar 5, 1 pm."
  expect tab.is_visible("All is calm")
}

// The line that marks the passing half hour is 18 pixels along at 9, and goes 12 further with each.
fn half_hours_since_nine(tab: BrowserTab) -> Int { (drawn_at(tab, ".past").1 - 18) / 12 }

test "each half hour is noticed as it begins, whenever the page was opened"
    with Clock = clock_at(monday, 9h) {
  delay = each(0s, 20s, 7m + 59s, 29m + 58s)
  tab = open_with(sample.studio(monday))
  wait(delay)
  tab.reload()
  wait(30m - delay - 1s)
  for passed in 0..2 {
    expect half_hours_since_nine(tab) == passed
    wait(2s)
    expect half_hours_since_nine(tab) == passed + 1
    wait(30m - 2s)
  }
}
