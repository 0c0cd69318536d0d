// The page as a whole: its addresses, its titles, and a newcomer's first visit.
import test_tabs { css, open_tab }
import ./helpers { open_lean, perform, text_of, walk_to_the_end }

with test_tabs

// README.md tells a newcomer to click just this.
test "in an empty browser, the first visit is won with three labours" {
  tab = open_tab("/")
  tab.click("Receive your first guest")
  perform(tab, "1: bones@C3 2: lion@B3 3: poet@A4 8:")
  expect text_of(tab, "#news") == "Philon steps out into the daylight."
  tab.click("Read the letters")
  expect tab.count(css("li.earned")) == 3
  expect text_of(tab, "#effort") == "You used 3 labours. A perfect visit can be had with 3."
  expect text_of(tab, ".signature") == "Philon, who stood his ground"
}

test "the address of a shut lean visit shows the guest book" {
  tab = open_lean(:coward)
  expect text_of(tab, "#oil") == "20 steps" and not tab.is_visible("The guest book")
  tab.visit("/?party=champion&season=lean" + each("", "&letters=open"))
  expect tab.is_visible("The guest book") and tab.count(css(".board")) == 0
}

test "an unknown season is the ordinary one, and the title says which screen is open" {
  tab = open_tab("/?party=coward&season=winter")
  expect text_of(tab, "#oil") == "16 steps"
  expect tab.title() == "One Brave Moment · Ordinary season · The Minotaur Entertains"
  perform(tab, "1: bones@C3 2: lion@B3 3: poet@A4 8:")
  tab.click("Read the letters")
  expect tab.title() == "Letters home · The Minotaur Entertains"
  tab.visit("/?party=coward&season=lean")
  expect tab.title() == "One Brave Moment · Lean season · The Minotaur Entertains"
}

test "the links lead to the addresses that people may have bookmarked" {
  (link, address) = each(
    ("[data-party=coward]", "/?party=coward"),
    ("[data-lean=coward]", "/?party=coward&season=lean"),
  )
  tab = open_lean(:coward)
  tab.click("Guest book")
  tab.click(css(link))
  expect tab.address() == address
  walk_to_the_end(tab)
  tab.click("Read the letters")
  expect tab.address() == "{address}&letters=open"
}
