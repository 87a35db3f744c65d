import test_tabs { css, open_tab }

with test_tabs

test "the page fits a phone, and a step can be moved there by tapping" {
  tab = open_tab("/")
  tab.resize(360, 740)
  tab.tap("Cleaning the harbor scene")
  expect not tab.overflows_horizontally(css("html"))
    and not tab.overflows_horizontally(css(".ledge"))
  tab.tap("Earlier safe place")
  tab.tap("Put down")
  expect tab.is_visible("Cleaning the harbor scene now starts Mon Mar 1, 9:30 am.")
  tab.tap("Hours")
  expect not tab.overflows_horizontally(css("dialog"))
}

test "random use never breaks the page" {
  set_time_limit(3m)
  open_tab("/").run_random_steps(150)
}
