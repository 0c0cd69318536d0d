import test_tabs { BrowserTab, css, open_tab }
import ../helpers { has_label, text_of }

with test_tabs

fn press_all(tab: BrowserTab, keys: Str) {
  for key in keys.words() { tab.press(key) }
}

test "a visit can be played with the keyboard alone" {
  tab = open_tab("/?party=coward")
  tab.focus(css("[aria-label='Room A2']"))
  press_all(tab, "left right right right right down down 1 enter down space w")
  expect has_label(tab, "Room C3, the old bones") and has_label(tab, "Wall between C3 and C4")
  expect has_label(tab, "Philon in B2")

  // The cursor runs along a line of passages, and stops at the outer wall.
  press_all(tab, "z right right right")
  expect has_label(tab, "Philon in A2") and tab.is_focused("Doorway between E3 and E4")
  expect tab.count(css(".board [tabindex='0']")) == 1
}

test "Escape puts a player down, and nothing is picked up once the visit is over" {
  tab = open_tab("/?party=coward")
  tab.press("2")
  expect text_of(tab, "#advice") == "Now to choose a dark room for the lion."
  tab.press("escape")
  expect tab.count(css(".placing")) == 0
  press_all(tab, "w w w w 2 w")
  expect tab.count(css(".placing")) == 0 and text_of(tab, "#oil") == "12 steps"
}

test "the party stands still while the help is open" {
  tab = open_tab("/?party=coward")
  tab.press("?")
  expect tab.is_visible("The rules of the house")
  tab.press("w")
  tab.click("Back to my guests")
  expect has_label(tab, "Philon in A2") and not tab.is_visible("The rules of the house")
}
