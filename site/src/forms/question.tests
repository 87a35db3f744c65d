import messages
import random { Rng }
import test_tabs { BrowserTab, css, wait }
import ../helpers {
  asked_about, clash_sentences, clock_at, dust_clash, open_with, saved_plan, saved_starts,
  show_button, strip_says, swap_with_next,
}
import ../rules/fixtures { at, friday, monday, next_monday, tuesday }
import ../rules/paintings { Painting }
import ../rules/plan { Plan }
import ../rules/sample
import ../rules/slots { Slot }

with test_tabs, Intl = messages.English {}

// The harbor scene's form, with its framing put ahead of its varnishing.
fn framing_before_varnishing() -> BrowserTab {
  tab = open_with(sample.studio(monday))
  tab.click("Edit Harbor at Low Tide")
  swap_with_next(tab, 2)
  tab
}

test "a new order asks before it moves wet varnish, and Cancel changes nothing"
    with Clock = clock_at(tuesday, 12h) {
  tab = framing_before_varnishing()
  tab.click("Fit it in")
  expect asked_about(tab) == ["Varnishing would move from Tue Mar 2, 9 am to Tue Mar 2, 3 pm."]
  tab.click("Save")
  expect asked_about(tab) == ["Varnishing would move from Tue Mar 2, 9 am to Fri Mar 5, 9 am."]
  tab.click("Cancel")
  expect clash_sentences(tab)[0] == dust_clash and tab.is_disabled("Undo")
  tab.click("Edit Harbor at Low Tide")
  expect asked_about(tab) == []
}

test "a later arrival asks about each begun step that it would push"
    with Clock = clock_at(friday, 15h) {
  tab = open_with(sample.studio(monday))
  tab.click("Edit Fox in Winter")
  tab.type("Arrives", "2027-03-05")
  tab.click("Save")
  expect asked_about(tab) == [
    "Examining would move from Thu Mar 4, 4 pm to Fri Mar 5, noon.",
    "Cleaning would move from Fri Mar 5, 10 am to Fri Mar 5, 1 pm.",
  ]
  expect tab.is_visible("This would move 2 steps that have already begun.")
  expect saved_plan(tab) == sample.studio(monday)
}

test "a longer sitting asks before it moves begun work, until she sets it back"
    with Clock = clock_at(monday, 16h + 30m) {
  tab = open_with(sample.studio(monday))
  tab.double_click("Cleaning the still life")
  tab.type("Handwork", "2½ hours")
  tab.click("Save")
  expect asked_about(tab) == ["Cleaning would move from Mon Mar 1, 3 pm to Tue Mar 2, 9 am."]
  tab.type("Handwork", "2 hours")
  expect asked_about(tab) == [] and not tab.is_visible("Move it anyway")
  expect saved_plan(tab) == sample.studio(monday)
}

test "she isn't asked about a step that hasn't begun, or a start that she has entered"
    with Clock = clock_at(tuesday, 12h) {
  tab = open_with(sample.studio(monday))
  tab.double_click("Varnishing the harbor scene")
  tab.type("Hours of drying", "72")
  tab.click("Save")
  expect saved_starts(tab, 0) == [at(monday, 10), at(tuesday, 9), at(friday, 11)]
  tab.click("Undo")
  tab.double_click("Varnishing the harbor scene")
  tab.type("At", "10 am")
  tab.click("Save")
  expect saved_starts(tab, 0) == [at(monday, 10), at(tuesday, 10), at(friday, 9)]
}

test "a start that she changes is hers, but not if she changes it back"
    with Clock = clock_at(monday, 16h + 30m) {
  tab = open_with(sample.studio(monday))
  tab.double_click("Cleaning the still life")
  tab.type("Handwork", "2½ hours")
  for time in ["3:30 pm", "3 pm"] { tab.type("At", time) }
  tab.click("Save")
  expect asked_about(tab) == ["Cleaning would move from Mon Mar 1, 3 pm to Tue Mar 2, 9 am."]
  tab.click("Cancel")

  tab.double_click("Cleaning the still life")
  tab.type("Handwork", "2½ hours")
  tab.type("At", "3:30 pm")
  tab.click("Save")
  expect not tab.is_visible("Save") and saved_starts(tab, 2)[0] == at(tuesday, 9)
}

test "a start that she enters is hers, but she's asked about a begun step that it pushes"
    with Clock = clock_at(tuesday, 12h) {
  tab = open_with(sample.studio(monday))
  tab.click("A week earlier")
  tab.double_click("Cleaning the harbor scene")
  tab.type("Starts", "2027-03-02")
  tab.click("Save")
  expect asked_about(tab) == ["Varnishing would move from Tue Mar 2, 9 am to Wed Mar 3, 9 am."]
  tab.type("Hours of drying", "")
  expect asked_about(tab) == []
  tab.type("Hours of drying", "0")
  for target in ["Save", "Move it anyway"] { tab.click(target) }
  expect saved_starts(tab, 0) == [at(tuesday, 10), at(tuesday, 12), at(friday, 9)]
}

test "Move it anyway fits as she asked, and one undo puts it back"
    with Clock = clock_at(tuesday, 12h) {
  tab = framing_before_varnishing()
  for target in ["Fit it in", "Move it anyway"] { tab.click(target) }
  expect tab.texts(css("#track-0 .caption")) == ["Framing", "Varnishing"]
  expect saved_starts(tab, 0) == [at(monday, 10), at(tuesday, 9), at(tuesday, 15)]
  expect strip_says(tab) == "The harbor scene will be ready by Thu Mar 4, 5 pm, and 2 steps moved."
  tab.click("Undo")
  expect saved_plan(tab) == sample.studio(monday) and tab.is_disabled("Undo")
}

test "no second press or Enter is taken for her answer, which is in sight on a phone"
    with Clock = clock_at(tuesday, 12h) {
  set_time_limit(120s)
  tab = framing_before_varnishing()
  tab.resize(360, 640)
  for button in ["Save", "Fit it in", show_button(3)] {
    tab.type("Title", "Boats")
    tab.double_click(button)
    tab.press_in("Title", "enter")
    answer = tab.bounding_box("Move it anyway")
    expect 0.0 <= answer.y and answer.y + answer.height <= 640.0
    expect not tab.overflows_horizontally(css("dialog"))
  }

  expect saved_plan(tab) == sample.studio(monday)
}

test "if more work begins while the question waits, she's asked about that too"
    with Clock = clock_at(friday, 9h + 58m) {
  tab = open_with(sample.studio(monday))
  tab.click("Edit Fox in Winter")
  tab.type("Arrives", "2027-03-06")
  tab.click("Save")
  expect asked_about(tab) == ["Examining would move from Thu Mar 4, 4 pm to Mon Mar 8, 9 am."]
  wait(3m)
  tab.click("Move it anyway")
  expect asked_about(tab)[1] == "Cleaning would move from Fri Mar 5, 10 am to Mon Mar 8, 10 am."
  expect saved_plan(tab) == sample.studio(monday)
  tab.click("Move it anyway")
  expect saved_starts(tab, 5)[..2] == [at(monday + 7, 9), at(monday + 7, 10)]
}

test "any change to the form withdraws its question, even if she changes it back"
    with Clock = clock_at(tuesday, 12h) {
  set_time_limit(120s)
  tab = framing_before_varnishing()
  for change in 0..5 {
    tab.click("Save")
    expect tab.is_visible("Move it anyway")
    match change {
      0 => tab.type("Collection", "2027-03-03")
      1 => tab.click("Shapes")
      2 => tab.type("Arrives at", "9 am")
      3 => for _ in 0..2 { swap_with_next(tab, 1) }
      else => tab.click("Use Fri Mar 5, 9 am")
    }

    expect not tab.is_visible("Move it anyway")
  }

  expect saved_plan(tab) == sample.studio(monday)
}

test "retyping a field as it was withdraws the question, but picking the same picture doesn't"
    with Clock = clock_at(tuesday, 12h) {
  tab = framing_before_varnishing()
  for target in ["Save", "Harbor"] { tab.click(target) }
  expect tab.is_visible("Move it anyway")
  tab.type("Title", "Harbor at Low Tide")
  expect not tab.is_visible("Move it anyway")
}

// The button that would send a form, and the step whose start she has entered in it, if any.
data Filled { button: Text, entered: Text? = none }

fn date_in_first_week(edit rng: Rng) -> Text { "{slots.date_of(monday + rng.below(5))}" }

fn fill_in_painting(tab: BrowserTab, painting: Painting, edit rng: Rng) -> Filled {
  tab.click("Edit {painting.title}")
  if rng.chance(0.6) { swap_with_next(tab, 1 + rng.below(2)) }
  if rng.chance(0.5) { tab.type("Arrives", date_in_first_week(edit rng)) }
  var buttons: List<Text> = ["Save", show_button(1 + rng.below(3))]
  if tab.is_visible("Fit it in") { buttons.push("Fit it in") }
  Filled { button: buttons[rng.below(buttons.size)] }
}

fn fill_in_step(tab: BrowserTab, painting: Painting, edit rng: Rng) -> Filled {
  step = painting.steps[rng.below(2)]
  for target in ["Today", "A week earlier"] { tab.click(target) }
  tab.double_click("{step.name} {painting.nickname}")
  if rng.chance(0.5) { tab.type("Handwork", "{rng.between(2, 8)} hours") }
  if rng.chance(0.5) { tab.type("Hours of drying", "{rng.below(100)}") }
  had = tab.value("Starts")
  if rng.chance(0.5) { tab.type("Starts", date_in_first_week(edit rng)) }
  Filled { button: "Save", entered: if tab.value("Starts") != had { step.name } else { none } }
}

// No painting in the sample has two steps of one name, so a name follows a step to any position.
fn begun_and_moved(before: Plan, after: Plan, entered: Text?, now: Slot) -> List<Text> {
  var said = List<Text>()
  for ref in after.refs() {
    step = after.step(ref)
    was = before.paintings[ref.painting].steps.first_where(it => it.name == step.name)
      else panic("no step is added")
    if was.start > now or step.start == was.start or entered == step.name { continue }
    (from, to) = (wording.moment(was.start, monday), wording.moment(step.start, monday))
    said.push("{step.name} would move from {from} to {to}.")
  }

  said
}

fn expect_asked_about_just_what_moves(now: Slot) {
  before = sample.studio(monday)
  under_way = before.paintings.filter(painting => painting.steps[0].start <= now)
  tab = open_with(before)
  var rng = random.new(now), questions = 0
  for round in 0..16 {
    painting = under_way[rng.below(under_way.size)]
    filled = if round % 2 == 0 {
      fill_in_painting(tab, painting, edit rng)
    } else {
      fill_in_step(tab, painting, edit rng)
    }

    tab.click(filled.button)
    asked = asked_about(tab)
    if not asked.is_empty() {
      questions += 1
      expect saved_plan(tab) == before
      tab.click("Move it anyway")
    }

    expect not tab.is_visible("Save")
    expect asked == begun_and_moved(before, saved_plan(tab), filled.entered, now)
    if saved_plan(tab) != before { tab.click("Undo") }
  }

  expect 0 < questions < 16
}

// A step begins in this very half hour.
test "whatever she enters and presses, she's first asked about just the begun work that moves"
    with Clock = clock_at(tuesday, 13h) {
  set_time_limit(180s)
  expect_asked_about_just_what_moves(at(tuesday, 13))
}

test "that holds too once every painting has several steps behind it"
    with Clock = clock_at(next_monday, 14h) {
  set_time_limit(180s)
  expect_asked_about_just_what_moves(at(next_monday, 14))
}
