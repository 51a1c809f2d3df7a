import test_tabs { css, open_tab }

with test_tabs

test "Start leads to the first of ten towers" {
  tab = open_tab("/")
  tab.click("Start")
  expect tab.is_visible("Tower 1 of 10") and tab.is_visible("Feel its rhythm")
}
