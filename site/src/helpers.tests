// What the page tests share. Their clock starts on Monday, March 1, 2027, at 9 in the morning.
import clock { FakeClock }
import json
import test_tabs { BrowserTab, css, open_blank_tab, open_tab, role }
import ./rules/plan { Plan }
import ./rules/slots { Slot }

pub const dust_clash = "Sanding the portrait raises dust while the harbor scene is tacky."

pub const table_clash =
  "Flattening the orchard needs the flat table while the still life is drying on it."

pub const late_clash = "The nocturne won’t be ready until 3 hours after its owner comes for it."

pub fn clock_at(day: Int, time: Duration) -> FakeClock { FakeClock { ms: (24h * day + time).ms() } }

pub fn open_with(plan: Plan) -> BrowserTab {
  tab = open_blank_tab()
  tab.store(:local, "plan", json.encode(plan))
  tab.visit("/")
  tab
}

pub fn saved_plan(tab: BrowserTab) -> Plan {
  saved = tab.stored(:local, "plan") else panic("nothing is saved")
  json.try_decode<Plan>(saved) else panic("what's saved isn't a plan")
}

pub fn saved_starts(tab: BrowserTab, track: Int) -> List<Slot> {
  saved_plan(tab).paintings[track].steps.map(step => step.start)
}

pub fn retype_start(tab: BrowserTab, step: Str, date: Str) {
  for target in [step, "Edit"] { tab.click(target) }
  tab.type("Starts", date)
  tab.click("Save")
}

// The fox's form, filled in but not saved.
pub fn with_fox_arriving_on_saturday() -> BrowserTab {
  tab = open_tab("/")
  tab.click("Edit Fox in Winter")
  tab.type("Arrives", "2027-03-06")
  tab.type("Arrives at", "noon")
  tab
}

// In a painting's form, puts the step in this row after the next. The first row is 1.
pub fn swap_with_next(tab: BrowserTab, row: Int) {
  tab.press_in(css(".step-order li:nth-child({row}) [aria-label^=Move]"), "space")
  for key in ["right", "space"] { tab.press(key) }
}

pub fn show_button(row: Int) -> Text { css(".step-order li:nth-child({row}) .step-row button") }

pub fn enter_days_off(tab: BrowserTab, first: Str, last: Str = "") {
  tab.type("First day", first)
  tab.type("Last day", last)
}

// Fills in the dates and saves, without pressing Add.
pub fn take_off(tab: BrowserTab, first: Str, last: Str = "") {
  tab.click("Hours")
  enter_days_off(tab, first, last: last)
  tab.click("Save")
}

// Chooses an item of the ⋯ menu.
pub fn choose(tab: BrowserTab, item: Str) {
  tab.click("More")
  tab.click(item)
}

// For an item that asks first.
pub fn choose_and_agree(tab: BrowserTab, item: Str) {
  choose(tab, item)
  tab.click(role(:button, item))
}

pub fn clash_sentences(tab: BrowserTab) -> List<Text> { tab.texts(css(".clashes li p")) }

// The clash list's buttons, and what's said under them.
pub fn offers(tab: BrowserTab) -> List<Text> { tab.texts(css(".remedies > *")) }

pub fn strip_says(tab: BrowserTab) -> Text { tab.texts(css(".strip p")).join(" ") }

// What a form says of each begun step that it would move.
pub fn asked_about(tab: BrowserTab) -> List<Text> { tab.texts(css(".question li")) }

// When each step of a painting is worked on, according to its block's tooltip.
pub fn handwork_of(tab: BrowserTab, track: Int) -> List<Text> {
  List.filled_by(tab.count(css("#track-{track} .block")), step => {
    tip = tab.attribute(css("#step-{track}-{step}"), "data-tip") else panic("a block has a tooltip")
    "{tip.cut_text(" · ").0}"
  })
}

// The left edge and the width of a band of the calendar, in pixels. At first a working day is 224
// wide, with 9 o'clock at 18 and then 24 to the hour, and a day off is 48 wide.
pub fn drawn_at(tab: BrowserTab, selector: Str) -> (Int, Int) {
  style = tab.attribute(css(selector), "style") else panic("this isn't a band")
  (pixels(style, "left:"), pixels(style, "width:"))
}

fn pixels(style: Str, property: Str) -> Int {
  rest = style.cut_text(property).1 else panic("the style lacks this property")
  rest.cut_text("px").0.trim().to_int() else panic("that isn't a whole number of pixels")
}
