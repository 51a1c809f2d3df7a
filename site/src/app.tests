import test_tabs { css, open_tab }

test "the ten designs are drawn" with test_tabs {
  tab = open_tab("/")
  expect tab.count(css(".building")) == 10
}
