import test_tabs { css, open_tab }
import ../helpers { perform, text_of }

with test_tabs

test "the oil is marked as low for its last four steps" {
  tab = open_tab("/?party=coward")
  perform(tab, "C3-C4 B4-C4 1: C4-D4 11:")
  expect text_of(tab, "#oil") == "5 steps" and tab.count(css("#oil.low")) == 0
  for oil in ["4 steps", "3 steps", "2 steps", "1 step", "0 steps"] {
    perform(tab, "walk")
    expect text_of(tab, "#oil.low") == oil
  }
}
