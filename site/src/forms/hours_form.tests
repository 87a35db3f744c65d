import test_tabs { BrowserTab, open_tab, role }
import ../helpers { drawn_at, handwork_of, ledge_says }

with test_tabs

fn editing_hours() -> BrowserTab {
  tab = open_tab("/")
  tab.click("Hours")
  tab
}

test "a late start on Tuesdays pushes that morning's work, until it's undone" {
  tab = editing_hours()
  tab.type("Tuesday begins", "10 am")
  tab.click("Save")

  // The harbor scene, the fox and the orchard each have a step on a Tuesday at 9.
  expect ledge_says(tab) == "Your hours are changed, and 3 steps moved to fit them."
  expect handwork_of(tab, 0)[1] == "Tue Mar 2, 10 am to noon"
  expect drawn_at(tab, ".block:has(#step-0-1)") == (224 + 20, 48)
  tab.click("Undo")
  expect handwork_of(tab, 0)[1] == "Tue Mar 2, 9 am to 11 am"
}

test "once she works on Saturdays, a step can go there" {
  tab = editing_hours()
  tab.click("Saturday")
  tab.click("Save")
  expect ledge_says(tab) == "Your hours are changed, and nothing had to move."
  tab.click("Framing the nocturne")
  tab.press("right")
  expect handwork_of(tab, 4)[2] == "Sat Mar 6, 9 am to 10 am"
}

test "hours that can't work are refused with a reason" {
  tab = editing_hours()
  tab.type("Monday ends", "9 am")
  tab.click("Save")
  expect tab.has_text(role(:alert), "Monday has to end after it begins.")
  tab.type("Monday ends", "noon")
  for day in ["Tuesday", "Wednesday", "Thursday", "Friday"] { tab.click(day) }
  tab.click("Save")
  expect tab.has_text(
    role(:alert),
    "Retouching takes 4 hours in one sitting, and no working day is that long.",
  )
  tab.press("escape")
  expect not tab.is_visible("Save") and tab.is_disabled("Undo")
}
