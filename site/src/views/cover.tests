import test_tabs { css, open_tab }
import ../helpers { SaveForm, has_label, perform, save_wins, text_of }
import ../rules/seasons { Season }

with test_tabs

test "the guest book keeps the best visit, and offers the first party that's still waiting" {
  tab = open_tab("/")
  expect tab.count(css(".booking")) == 6 and tab.count(css(".wreath.earned")) == 0
  tab.click("Receive your first guest")
  perform(tab, "C3-C4 bones@C3 1: lion@B3 poet@A4 8:")
  tab.click("Read the letters")
  tab.click("Try again")
  tab.click("Start again")
  perform(tab, "4:")
  tab.click("Guest book")
  expect (tab.count(css("[data-party=coward] .earned")), tab.count(css(".earned"))) == (3, 3)
  expect text_of(tab, ".booking small") == "4 labours, par 3"
  tab.click("Receive the next party")
  expect has_label(tab, "Kallisto in A3")
}

test "an unknown party or a damaged save leads to an empty guest book" {
  tab = open_tab("/?party=nobody")
  tab.store(:local, "guest-book", "[not a guest book")
  tab.reload()
  tab.click("Receive your first guest")
  perform(tab, "walk")
  expect has_label(tab, "Philon in B2")
}

test "on a phone, a visit chosen from the bottom of the guest book opens at its top" {
  tab = open_tab("/")
  tab.resize(390, 700)
  expect not tab.overflows_horizontally(css("html"))
  tab.click(css("[data-party=legend]"))
  expect tab.bounding_box(css("h1")).y >= 0.0
}

test "a lean visit is shut until its party has a laurel, and then keeps its own place" {
  tab = open_tab("/")
  expect tab.texts(css("[data-lean]"))
    == List.filled(6, Text("Lean season: shut until the ordinary visit has a laurel."))
  expect tab.count(css("a[data-lean]")) == 0
  tab.click("Receive your first guest")
  perform(tab, "1: bones@C3 2: lion@B3 3: poet@A4 8:")
  tab.click("Start over")
  tab.click("Start again")
  perform(tab, "walk")
  tab.click("Guest book")
  expect (tab.count(css("a[data-lean]")), tab.count(css(".shut[data-lean=champion]"))) == (1, 1)

  tab.click(css("[data-lean=coward]"))
  expect text_of(tab, "#oil") == "20 steps"
  perform(tab, "2:")
  tab.reload()
  expect text_of(tab, "#oil") == "18 steps" and has_label(tab, "Philon in C2")
  tab.click("Guest book")
  expect tab.count(css("[data-party=coward] [aria-label='3 of 3 laurels']")) == 1
  expect tab.count(css("[data-lean=coward] [aria-label='0 of 4 laurels']")) == 1
  tab.click(css("[data-party=coward]"))
  expect text_of(tab, "#oil") == "15 steps" and has_label(tab, "Philon in B2")
}

fn wins_in(season: Season, parties: [Party]) -> List<Booking> {
  parties.map(party => Booking { party, season })
}

test "the cover offers a lean visit only once every ordinary visit has a laurel" {
  form = each(SaveForm.all)
  tab = open_tab("/")
  save_wins(tab, wins_in(:ordinary, Party.all[..5]), form: form)
  expect text_of(tab, "header .button") == "Receive the next party"

  save_wins(tab, wins_in(:ordinary, Party.all) + wins_in(:lean, [:coward, :friends]), form: form)
  expect text_of(tab, ".lean small") == "10 labours, par 10 | 4 labours, par 4"
  tab.click("Lean season: The Undefeated")
  expect text_of(tab, "#oil") == "26 steps"
  tab.back()
  expect tab.count(css(".farewell")) == 0

  save_wins(tab, wins_in(:ordinary, Party.all) + wins_in(:lean, Party.all), form: form)
  expect (tab.count(css(".farewell")), tab.count(css("header .button"))) == (1, 0)
  expect tab.count(css(".wreath.earned")) == 6 * (3 + 4)
}
