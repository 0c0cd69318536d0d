import test_tabs { css, open_tab }

test "the board shows the first visitor, what he can see and where he's going" with test_tabs {
  tab = open_tab("/")
  expect tab.attribute(css(".token"), "aria-label") == "Philon in A2"
  expect (tab.count(css(".room")), tab.count(css(".room.in-sight"))) == (20, 4)
  expect tab.attribute(css("[data-hero=philon]"), "points")
    == "74,158 126,158 174,158 226,158 242,174 242,226 242,274 242,326"
}
