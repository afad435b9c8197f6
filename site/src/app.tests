import test_tabs { css, open_tab }

test "each map shows the six continents" with test_tabs {
  tab = open_tab("/")
  expect tab.count(css("svg")) == 6 and tab.count(css(".land")) == 36
}
