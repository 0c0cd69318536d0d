import test_tabs { css, open_tab }
import ../helpers { has_label, open_lean, perform, press_all, text_of }

with test_tabs

test "the party stands still while the help is open" {
  tab = open_tab("/?party=coward")
  tab.press("?")
  expect tab.is_visible("The rules of the house")
  tab.press("w")
  tab.click("Back to my guests")
  expect has_label(tab, "Philon in A2") and not tab.is_visible("The rules of the house")
}

test "the help explains the lean season" {
  tab = open_lean(:coward)
  tab.press("?")
  expect text_of(tab, ".help .lean h3, .help .lean b")
    == "The lean season | One player. | Two passages. | Put everything back. | A fourth laurel."
  expect text_of(tab, ".help .lean p")
    .ends_with("2 spare stones, and the lamps last 4 steps longer.")
}

test "the help lists B in a lean visit alone, and B does nothing while it's open" {
  tab = open_lean(:mourners)
  perform(tab, "C4-D4")
  press_all(tab, "? b")
  expect tab.texts(css(".help dt, .help dd")).has("Put everything back")
  tab.click("Back to my guests")
  expect has_label(tab, "Doorway between C4 and D4")
  tab.visit("/?party=mourners")
  tab.press("?")
  expect not tab.texts(css(".help dt, .help dd")).has("Put everything back")
}
