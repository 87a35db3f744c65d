import test_tabs { BrowserTab, open_tab, role, wait }
import ../helpers { clash_sentences, drawn_at, dust_clash, handwork_of, ledge_says, open_with }
import ../rules/fixtures { at, friday, harbor, monday, plan_of, portrait }
import ../rules/steps { Step }
import ../rules/treatments { Treatment }

with test_tabs

fn editing_hours() -> BrowserTab {
  tab = open_tab("/")
  tab.click("Hours")
  tab
}

test "a late start on Tuesdays pushes that morning's work, until it's undone" {
  tab = editing_hours()
  tab.type("Tuesday begins", "10 am")
  tab.click("Save")

  // The harbor scene, the fox and the orchard each have a step on a Tuesday at 9.
  expect ledge_says(tab) == "Your hours are changed, and 3 steps moved to fit them."
  expect handwork_of(tab, 0)[1] == "Tue Mar 2, 10 am to noon"
  expect drawn_at(tab, ".block:has(#step-0-1)") == (224 + 20, 48)
  tab.click("Undo")
  expect handwork_of(tab, 0)[1] == "Tue Mar 2, 9 am to 11 am"
}

test "once she works on Saturdays, a step can go there" {
  tab = editing_hours()
  tab.click("Saturday")
  tab.click("Save")
  expect ledge_says(tab) == "Your hours are changed, and nothing had to move."
  tab.click("Framing the nocturne")
  tab.press("right")
  expect handwork_of(tab, 4)[2] == "Sat Mar 6, 9 am to 10 am"
}

test "hours that can't work are refused with a reason" {
  tab = editing_hours()
  tab.type("Monday ends", "9 am")
  tab.click("Save")
  expect tab.has_text(role(:alert), "Monday has to end after it begins.")
  tab.type("Monday ends", "noon")
  for day in ["Tuesday", "Wednesday", "Thursday", "Friday"] { tab.click(day) }
  tab.click("Save")
  expect tab.has_text(
    role(:alert),
    "Retouching takes 4 hours in one sitting, and no working day is that long.",
  )
  tab.press("escape")
  expect not tab.is_visible("Save") and tab.is_disabled("Undo")
}

test "taking Fridays off doesn't make this morning's varnish look as if it weren't on yet" {
  tab = open_with(plan_of([
    harbor([
      Treatment.cleaning.step(at(friday - 7, 9)),
      Treatment.varnishing.step(at(monday, 9)),
      Treatment.framing.step(at(friday, 9)),
    ]),
    portrait([Step { ..Treatment.sanding.step(at(monday, 14)), place: :back_easel }]),
  ]))
  wait(3h)
  for target in ["Hours", "Friday", "Save"] { tab.click(target) }
  tab.reload()
  expect clash_sentences(tab) == [dust_clash]
  tab.click("A week earlier")
  expect handwork_of(tab, 0)
    == ["Fri Feb 26, 9 am to 11 am", "Mon Mar 1, 9 am to 11 am", "Mon Mar 8, 9 am to 10 am"]
}

test "a long sitting that's over doesn't stop her from working shorter days" {
  tab = open_with(plan_of([harbor([Treatment.lining.step(at(monday - 7, 9))])]))
  tab.click("Hours")
  tab.type("Monday ends", "noon")
  for target in ["Tuesday", "Wednesday", "Thursday", "Friday", "Save"] { tab.click(target) }
  expect not tab.is_visible("Save")
  expect ledge_says(tab) == "Your hours are changed, and nothing had to move."
}
