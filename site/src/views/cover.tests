import test_tabs { css, open_tab }
import ../helpers { has_label, perform, text_of }

with test_tabs

test "the guest book keeps the best visit, and offers the first party that's still waiting" {
  tab = open_tab("/")
  expect tab.count(css(".booking")) == 6 and tab.count(css(".wreath.earned")) == 0
  tab.click("Receive your first guest")
  perform(tab, "C3-C4 bones@C3 walk lion@B3 poet@A4" + " walk".repeat(7))
  tab.click("Read the letters")
  tab.click("Try again")
  tab.click("Start again")
  perform(tab, "walk walk walk walk")
  tab.click("Guest book")
  expect (tab.count(css("[data-party=coward] .earned")), tab.count(css(".earned"))) == (3, 3)
  expect text_of(tab, ".booking small") == "4 labours, par 3"
  tab.click("Receive the next party")
  expect has_label(tab, "Kallisto in A3")
}

test "an unknown party or a damaged save leads to an empty guest book" {
  tab = open_tab("/?party=nobody")
  tab.store(:local, "guest-book", "[not a guest book")
  tab.reload()
  tab.click("Receive your first guest")
  perform(tab, "walk")
  expect has_label(tab, "Philon in B2")
}

test "on a phone, a visit chosen from the bottom of the guest book opens at its top" {
  tab = open_tab("/")
  tab.resize(390, 700)
  expect not tab.overflows_horizontally(css("html"))
  tab.click(css("[data-party=legend]"))
  expect tab.bounding_box(css("h1")).y >= 0.0
}
