// site/test/scrollbars.mjs tries this view in many windows.
import test_tabs { css, open_tab }

with test_tabs

test "the calendar keeps its place when the page's end has come into sight with no scroll" {
  tab = open_tab("/")
  tab.resize(800, 1100)
  row_height = tab.bounding_box(css("#track-5")).height
  to_the_end = tab.bounding_box(css("html")).height - 1100.0
  tab.scroll_by(css(".strip"), 0.0, to_the_end - row_height - 1.0)
  for target in ["Edit Fox in Winter", "Remove painting"] { tab.click(target) }
  before = tab.bounding_box(css("#scroller"))
  for target in ["Framing the nocturne", "Earlier safe place", "Put down"] {
    tab.click(target)
    expect tab.bounding_box(css("#scroller")) == before
  }
}
