import test_tabs { css, open_tab }

test "every encounter and every hero has a picture" with test_tabs {
  tab = open_tab("/")
  expect tab.count(css(".emblem-icon:has(path)")) == 15
  expect tab.count(css(".portrait-icon:has(path)")) == 11
}
