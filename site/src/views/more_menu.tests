import test_tabs { BrowserTab, css, open_tab, role, wait }
import ../helpers {
  choose, choose_and_agree, clash_sentences, clock_at, dust_clash, late_clash, open_with,
  saved_plan, saved_starts, strip_says, table_clash, take_off,
}
import ../rules/fixtures { at, harbor, monday, off_in_march, plan_of }
import ../rules/new_hours
import ../rules/treatments { Treatment }

with test_tabs

fn question(tab: BrowserTab) -> Text { tab.texts(css("dialog p")).join(" ") }

test "a downloaded copy opens on another device, and any other file is refused" {
  tab = open_tab("/")
  tab.click("Do the sanding in the front room")
  choose(tab, "Download a copy")
  saved = tab.downloads()[0]
  expect saved.name == "studio-2027-03-01.json"

  laptop = open_tab("/", browser: "laptop")
  laptop.add_file("recipes.json", "application/json", "[]".bytes)
  laptop.add_file(saved.name, "application/json", saved.body)
  choose(laptop, "Open a copy…")
  laptop.type("A copy that you downloaded", "recipes.json")
  expect laptop.is_visible("That file isn’t a plan from this calendar.")
  laptop.type("A copy that you downloaded", saved.name)
  expect clash_sentences(laptop) == [table_clash, late_clash]
}

test "a copy opens without a question, with its own days off, and one undo brings hers back" {
  tab = open_tab("/")
  choose(tab, "Download a copy")
  tab.add_file("copy.json", "application/json", tab.downloads()[0].body)
  take_off(tab, "2027-03-11")
  hers = saved_plan(tab)
  expect hers.hours.days_off == off_in_march([(11, 11)])
  expect saved_starts(tab, 3)[2] == at(monday + 11, 9)

  choose(tab, "Open a copy…")
  tab.type("A copy that you downloaded", "copy.json")
  expect question(tab) == "" and saved_plan(tab).hours.days_off == off_in_march([])
  expect saved_starts(tab, 3)[2] == at(monday + 10, 9)
  tab.click("Undo")
  expect saved_plan(tab) == hers
}

test "a copy that was edited to cut a wait short, or to work out of hours or too soon, is refused" {
  (found, edited) = each(
    (`"wait":96`, `"wait":960`),
    (`"opens":18`, `"opens":19`),
    (`"collection":`, `"arrival":2000000,"collection":`),
  )
  tab = open_tab("/")
  tab.add_file(
    "edited.json",
    "application/json",
    json.encode(sample.studio(monday)).replace(found, edited).bytes,
  )
  choose(tab, "Open a copy…")
  tab.type("A copy that you downloaded", "edited.json")
  expect tab.is_visible("That file isn’t a plan from this calendar.")
  expect tab.stored(:local, "plan") is none
}

test "emptying the studio asks first, so a slip and a reload lose nothing" {
  tab = open_with(sample.studio(monday))
  choose(tab, "Empty the studio")
  expect question(tab) == "6 paintings will go. Undo lasts only until you leave this page."
  expect tab.is_focused("Cancel")
  tab.press("enter")
  tab.reload()
  expect tab.count(css(".name")) == 6
  choose_and_agree(tab, "Empty the studio")
  expect tab.count(css(".name")) == 0
  tab.click("Undo")
  expect saved_plan(tab) == sample.studio(monday)
}

test "bringing back the sample asks first, and says that it resets her week" {
  tab = open_tab("/")
  for target in ["Hours", "Saturday", "Save"] { tab.click(target) }
  before = saved_plan(tab)
  choose(tab, "Bring back the sample")
  expect question(tab)
    == "6 paintings will go, and your working week will be reset. Undo lasts only until you leave this page."
  expect tab.is_focused("Cancel")
  tab.press("escape")
  expect saved_plan(tab) == before and before.hours.shifts[5].is_worked
  choose_and_agree(tab, "Bring back the sample")
  expect saved_plan(tab) == sample.studio(monday)
}

test "no item in the menu changes her plan by itself, or when she backs out of it" {
  set_time_limit(120s)
  var hers = plan_of([harbor([Treatment.gluing.step(at(monday, 9))])])
  new_hours.set_week_and_days_off(
    edit hers,
    hers.hours.shifts.reversed(),
    off_in_march([(11, 12)]),
    at(monday, 9),
  )
  tab = open_with(hers)
  tab.click("More")
  items = tab.texts(role(:menuitem))
  tab.press("escape")
  for item in items {
    choose(tab, item)
    expect saved_plan(tab) == hers
    tab.press("escape")
    expect saved_plan(tab) == hers and tab.is_disabled("Undo")
  }
}

test "declining leaves even the move that's in her hand as it is" {
  tab = open_tab("/")
  for target in ["Framing the nocturne", "Earlier safe place"] { tab.click(target) }
  for item in ["Empty the studio", "Bring back the sample"] {
    for key in ["enter", "escape"] {
      choose(tab, item)
      tab.press(key)
      expect tab.has_text(css(".strip b"), "Fri Mar 5, 1 pm") and tab.stored(:local, "plan") is none
    }
  }
}

test "a question goes if another tab changes the plan, and the next one counts afresh" {
  item = each("Empty the studio", "Bring back the sample")
  tab = open_tab("/")
  choose(tab, item)
  tab.store(:local, "plan", json.encode(plan_of([harbor([])])))
  expect question(tab) == ""
  choose(tab, item)
  expect question(tab).starts_with("1 painting will go")
}

test "the sample is laid out from the day on which she agrees to it"
    with Clock = clock_at(monday, 23h + 59m) {
  tab = open_with(plan_of([]))
  choose(tab, "Bring back the sample")
  expect question(tab).starts_with("No paintings will go")
  wait(2m)
  tab.click(role(:button, "Bring back the sample"))
  expect saved_plan(tab) == sample.studio(monday + 1)
}

test "an emptied studio stays empty until the sample is brought back" {
  tab = open_tab("/")
  tab.click("Cleaning the fox")
  choose_and_agree(tab, "Empty the studio")
  tab.reload()
  expect tab.count(css(".name")) == 0
    and tab.is_visible("The easels are empty. Add a painting to begin.")
  choose_and_agree(tab, "Bring back the sample")
  expect tab.count(css(".name")) == 6
}

test "her days off outlast an emptied studio, and the sample is laid out around them" {
  tab = open_tab("/")
  take_off(tab, "2027-03-02", last: "2027-03-03")
  for item in ["Empty the studio", "Bring back the sample"] {
    choose_and_agree(tab, item)
    expect saved_plan(tab).hours.days_off == off_in_march([(2, 3)])
  }

  expect saved_starts(tab, 0) == [at(monday, 10), at(monday + 3, 9), at(monday + 8, 9)]
  expect clash_sentences(tab) == [dust_clash, table_clash, late_clash]
}

test "the sample isn't brought back if her days off leave it no room" {
  tab = open_tab("/")
  choose_and_agree(tab, "Empty the studio")
  take_off(tab, "2027-03-08", last: "2199-12-31")
  before = saved_plan(tab)
  choose(tab, "Bring back the sample")
  expect strip_says(tab) == "Your days off leave no room for the sample."
    and saved_plan(tab) == before
}

test "the keys are listed" {
  tab = open_tab("/")
  choose(tab, "Keyboard shortcuts")
  expect tab.is_visible("Half an hour later")
}
