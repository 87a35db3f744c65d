import test_tabs { css, open_tab }
import ../helpers { clash_sentences, dust_clash, handwork_of, late_clash, table_clash }

with test_tabs

test "a later collection settles a late painting" {
  tab = open_tab("/")
  expect tab.texts(css(".name .danger")) == ["Due Fri Mar 5, 2 pm"]
  tab.click("Edit Moon over the Weir")
  tab.type("Title", "The Weir")
  tab.type("At", "5 pm")
  tab.click("Shapes")
  tab.click("Save")
  expect clash_sentences(tab) == [dust_clash, table_clash] and tab.count(css(".name .danger")) == 0
  expect tab.texts(css(".name.paint-shapes :is(cite, small)"))
    == ["The Weir", "Due Fri Mar 5, 5 pm"]
}

test "a new painting's treatment is fitted around the others" {
  tab = open_tab("/")
  tab.click("Add painting")
  tab.click("Save")
  expect tab.count(css(".name")) == 6
  tab.type("Title", "Peonies")
  tab.click("Save")

  // These are the first gaps in which her hands are free.
  expect handwork_of(tab, 6)
    == ["Mon Mar 1, noon to 1 pm", "Tue Mar 2, 3 pm to 5 pm", "Wed Mar 3, 1 pm to 3 pm"]
  expect clash_sentences(tab) == [dust_clash, table_clash, late_clash]
  tab.click("Undo")
  expect tab.count(css(".name")) == 6
}

test "steps that trade places trade times, and keep their waits" {
  tab = open_tab("/")
  tab.click("Edit Harbor at Low Tide")
  tab.press_in(css(".step-order li:first-child button"), "space")
  tab.press("right")
  tab.press("space")
  tab.click("Save")
  expect tab.texts(css("#track-0 .caption")) == ["Varnishing", "Cleaning", "Framing"]
  expect handwork_of(tab, 0)
    == ["Mon Mar 1, 10 am to noon", "Wed Mar 3, noon to 2 pm", "Fri Mar 5, 9 am to 10 am"]
}

test "a removed painting takes its clashes with it" {
  tab = open_tab("/")
  tab.click("Edit Harbor at Low Tide")
  tab.click("Remove painting")
  expect tab.count(css(".name")) == 5 and clash_sentences(tab) == [table_clash, late_clash]
}
