import test_tabs { BrowserTab, css, open_tab, wait }
import ./helpers { clash_sentences, clock_at, dust_clash, open_with, saved_plan, strip_says }
import ./rules/fixtures { at, holding_the_table, monday, plan_of, portrait }
import ./rules/paintings { Painting }
import ./rules/sample
import ./rules/treatments { Treatment }

with test_tabs

test "README.md's example works on any day of the week, early or late"
    with Clock = clock_at(monday + each(0..7), each(0m, 23h + 58m)) {
  set_time_limit(120s)
  day = Clock.now().ms() / 24h.ms()
  tab = open_tab("/")
  expect tab.is_visible("3 things to sort out") and clash_sentences(tab)[0] == dust_clash
  tab.click("Do the sanding in the front room")
  expect strip_says(tab) == "Sanding the portrait is now in the front room."
  expect tab.is_visible("2 things to sort out")
  tab.click("Undo")
  expect tab.is_visible("3 things to sort out") and clash_sentences(tab)[0] == dust_clash
  expect saved_plan(tab) == sample.studio(day)
}

test "the page fits a phone, and a step can be moved there by tapping" {
  tab = open_tab("/")
  tab.resize(360, 740)
  tab.tap("Cleaning the harbor scene")
  expect not tab.overflows_horizontally(css("html"))
    and not tab.overflows_horizontally(css(".strip"))
  tab.tap("Earlier safe place")
  tab.tap("Put down")
  expect tab.is_visible("Cleaning the harbor scene now starts Mon Mar 1, 9:30 am.")
  tab.tap("Hours")
  expect not tab.overflows_horizontally(css("dialog"))
}

test "random use never breaks the page" {
  set_time_limit(3m)
  open_tab("/").run_random_steps(150)
}

// Friday, December 31, 2027.
const new_years_eve = monday + 305

// Each date in this month that the page shows or says is followed by this year, or by none.
fn expect_year(tab: BrowserTab, month: Str, year: Int?) {
  var said = tab.screen()
  for track in 0..2 {
    block = css("#step-{track}-0")
    if tab.is_visible(block) { said.add(" {tab.attribute(block, "data-tip") else ""}") }
  }

  said.add(" {tab.attribute(css(".rooms input"), "aria-valuetext") else ""}")
  dates = said.split_text("{month} ").list()[1..]
  expect not dates.is_empty()
  for date in dates {
    after_day = date[date.bytes.skip(0, ascii_set("0123456789"))..]
    expect (after_day.strip_prefix(", ") else "").first_bytes(4).to_int() == year
  }
}

// The table is taken from this day for forty more, so the portrait's lining has to wait. Its
// arrival keeps even a fit of it from beginning before this day.
fn open_with_table_taken(day: Int) -> BrowserTab {
  open_with(plan_of([
    holding_the_table(day, 40),
    Painting {
      ..portrait([Treatment.examining.step(at(day, 11)), Treatment.lining.step(at(day, 12))]),
      arrival: at(day, 9),
      collection: at(day + 50, 12),
    },
  ]))
}

test "wherever a date is shown or said, it has its year just when that isn't this one" {
  set_time_limit(120s)
  (first_monday, year) = each((monday, none), (monday + 371, some(2028)))
  tab = open_with_table_taken(first_monday)
  for target in [
    css(".clashes .link"), "Lining the portrait", "Edit", "Save", css(".remedies button"),
    "Add a step to Portrait", "Save", "Cleaning the portrait", "Later safe place", "Put down",
    "Edit Portrait",
  ] {
    tab.click(target)
    for month in ["Mar", "Apr"] {
      if tab.screen().contains("{month} ") { expect_year(tab, month, year) }
    }
  }
}

test "at New Year, December's dates gain their year, and January's lose theirs"
    with Clock = clock_at(new_years_eve, 23h + 58m) {
  tab = open_with_table_taken(new_years_eve)
  tab.click("Lining the portrait")
  tab.press("right")
  tab.click("Put down")
  expect strip_says(tab) == "Lining the portrait now starts Fri Dec 31, 12:30 pm."
  expect_year(tab, "Dec", none)
  expect_year(tab, "Jan", 2028)
  wait(3m)
  expect_year(tab, "Dec", 2027)
  expect_year(tab, "Jan", none)
}
