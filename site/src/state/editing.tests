import messages
import random { Rng }
import test_tabs { BrowserTab }
import ../helpers { asked_about, clock_at, open_with, saved_plan, show_button, swap_with_next }
import ../rules/fixtures { at, monday, next_monday, tuesday }
import ../rules/paintings { Painting }
import ../rules/sample
import ../rules/slots { Slot }
import ../wording

with test_tabs, Intl = messages.English {}

// The button that would send a form, and the step whose start she has entered in it, if any.
data Filled { button: Text, entered: Text? = none }

fn date_in_first_week(edit rng: Rng) -> Text { "{slots.date_of(monday + rng.below(5))}" }

fn fill_in_painting(tab: BrowserTab, painting: Painting, edit rng: Rng) -> Filled {
  tab.click("Edit {painting.title}")
  if rng.chance(0.6) { swap_with_next(tab, 1 + rng.below(2)) }
  if rng.chance(0.5) { tab.type("Arrives", date_in_first_week(edit rng)) }
  var buttons: List<Text> = ["Save", show_button(1 + rng.below(3))]
  if tab.is_visible("Fit it in") { buttons.push("Fit it in") }
  Filled { button: buttons[rng.below(buttons.size)] }
}

fn fill_in_step(tab: BrowserTab, painting: Painting, edit rng: Rng) -> Filled {
  step = painting.steps[rng.below(2)]
  for target in ["Today", "A week earlier"] { tab.click(target) }
  tab.double_click("{step.name} {painting.nickname}")
  if rng.chance(0.5) { tab.type("Handwork", "{rng.between(2, 8)} hours") }
  if rng.chance(0.5) { tab.type("Hours of drying", "{rng.below(100)}") }
  had = tab.value("Starts")
  if rng.chance(0.5) { tab.type("Starts", date_in_first_week(edit rng)) }
  Filled { button: "Save", entered: if tab.value("Starts") != had { step.name } else { none } }
}

// No painting in the sample has two steps of one name, so a name follows a step to any position.
fn begun_and_moved(before: Plan, after: Plan, entered: Text?, now: Slot) -> List<Text> {
  var said = List<Text>()
  for ref in after.refs() {
    step = after.step(ref)
    was = before.paintings[ref.painting].steps.first_where(it => it.name == step.name)
      else panic("no step is added")
    if was.start > now or step.start == was.start or entered == step.name { continue }
    (from, to) = (wording.moment(was.start, monday), wording.moment(step.start, monday))
    said.push("{step.name} would move from {from} to {to}.")
  }

  said
}

fn expect_asked_about_just_what_moves(now: Slot) {
  before = sample.studio(monday)
  under_way = before.paintings.filter(painting => painting.steps[0].start <= now)
  tab = open_with(before)
  var rng = random.new(now), questions = 0
  for round in 0..16 {
    painting = under_way[rng.below(under_way.size)]
    filled = if round % 2 == 0 {
      fill_in_painting(tab, painting, edit rng)
    } else {
      fill_in_step(tab, painting, edit rng)
    }

    tab.click(filled.button)
    asked = asked_about(tab)
    if not asked.is_empty() {
      questions += 1
      expect saved_plan(tab) == before
      tab.click("Move it anyway")
    }

    expect not tab.is_visible("Save")
    expect asked == begun_and_moved(before, saved_plan(tab), filled.entered, now)
    if saved_plan(tab) != before { tab.click("Undo") }
  }

  expect 0 < questions < 16
}

// A step begins in this very half hour.
test "whatever she enters and presses, she's first asked about just the begun work that moves"
    with Clock = clock_at(tuesday, 13h) {
  set_time_limit(180s)
  expect_asked_about_just_what_moves(at(tuesday, 13))
}

test "that holds too once every painting has several steps behind it"
    with Clock = clock_at(next_monday, 14h) {
  set_time_limit(180s)
  expect_asked_about_just_what_moves(at(next_monday, 14))
}
