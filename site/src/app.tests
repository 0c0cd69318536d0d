import test_tabs { BrowserTab, css, open_tab, role }
import ./helpers { click_room, has_label, open_lean, perform, text_of, walk_to_the_end }

with test_tabs

test "the board shows the visitor, what he can see and where he's going" {
  tab = open_tab("/?party=coward")
  expect has_label(tab, "Philon in A2")
  expect (tab.count(css(".room")), tab.count(css(".room.in-sight"))) == (20, 4)
  expect tab.attribute(css("[data-hero=philon]"), "points")
    == "74,158 126,158 174,158 226,158 242,174 242,226 242,274 242,326"
}

test "a wall shifts in the dark, but not in sight" {
  tab = open_tab("/?party=coward")
  expect text_of(tab, "#advice")
    .starts_with("In 4 steps, Philon will reach the exit with no story.")
  perform(tab, "C3-C4 C2-C3")
  expect has_label(tab, "Wall between C3 and C4") and has_label(tab, "Doorway between C2 and C3")
  expect text_of(tab, "#advice") == "Not while Philon can see that passage."
}

test "labours run out, and come back with a step or when a wall is put back" {
  tab = open_tab("/?party=coward")
  perform(tab, "C3-C4 D1-E1 E3-E4")
  expect text_of(tab, "#labours") == "0 left" and has_label(tab, "Doorway between E3 and E4")
  perform(tab, "D1-E1")
  expect text_of(tab, "#labours") == "1 left"
  perform(tab, "walk")
  expect text_of(tab, "#labours, #oil") == "2 left | 15 steps"
  expect has_label(tab, "Philon in B2")
}

test "a player is placed, picked up from the board, moved and sent off" {
  tab = open_tab("/?party=coward")
  perform(tab, "bones@C3")
  expect has_label(tab, "Room C3, the old bones") and text_of(tab, ".omen[data-room=C3]") == "1"
  click_room(tab, "C3")
  click_room(tab, "E1")
  expect has_label(tab, "Room C3") and has_label(tab, "Room E1, the old bones")
  perform(tab, "bones@off")
  expect has_label(tab, "Room E1") and text_of(tab, "#labours") == "2 left"
}

test "a player stays in hand after a refusal, and is put down by a step" {
  tab = open_tab("/?party=coward")
  perform(tab, "lion@B2")
  expect text_of(tab, "#advice") == "Not while Philon can see into B2."
  expect tab.attribute("Lion", "aria-pressed") == "true"
  perform(tab, "walk")
  click_room(tab, "C3")
  expect has_label(tab, "Room C3") and text_of(tab, "#advice").starts_with("To fill a room")
}

test "a change to something remembered is outlined, and its doubt is foreseen" {
  tab = open_tab("/?party=coward")
  perform(tab, "walk")
  expect text_of(tab, "[aria-label='Room A1'] .countdown") == "1"
  perform(tab, "bones@C3 lion@B3 walk poet@A4 walk walk walk walk C2-C3")
  expect tab.count(css(".belied")) == 1 and text_of(tab, ".omen[data-room=C4]") == "?"
  expect text_of(tab, "#advice")
    == "Careful! In 2 steps, Philon will notice a change between C2 and C3."
}

test "a visit outlasts a reload, shows in another tab, and can be undone to the start" {
  tab = open_tab("/?party=coward")
  other = open_tab("/?party=coward")
  perform(tab, "C3-C4 1:")
  tab.reload()
  expect has_label(tab, "Philon in B2") and has_label(other, "Philon in B2")
  tab.click("Undo")
  expect has_label(tab, "Philon in A2") and has_label(tab, "Wall between C3 and C4")
  other.click("Undo")
  expect has_label(tab, "Doorway between C3 and C4") and tab.is_disabled("Undo")
}

test "the game goes on when nothing can be saved" {
  tab = open_tab("/?party=coward")
  tab.set_storage_full(true)
  perform(tab, "2:")
  expect has_label(tab, "Philon in C2")
}

test "a beginner is shown the doorway to wall up, and then what to place" {
  tab = open_tab("/?party=coward")
  expect tab.attribute(css(".nudge"), "transform") == "translate(250 300)"
  perform(tab, "C3-C4")
  expect tab.count(css(".nudge")) == 0
  expect text_of(tab, "#advice").starts_with("Philon needs the old bones.")
  perform(tab, "bones@C3")
  expect text_of(tab, "#advice") == "That's all I can manage for now. Let them take a step."
  perform(tab, "walk")
  expect text_of(tab, "#advice").starts_with("Philon needs the lion.")
  perform(tab, "lion@A3 poet@A4 walk walk")
  expect text_of(tab, "#advice") == "It's all going nicely. Let them take a step."
  expect tab.count(css(".flourish")) == 1
  expect text_of(tab, ".omen[data-room=A3]") == "2" and text_of(tab, ".omen[data-room=A4]") == "3"
}

test "each spot is colored and described by what the guests know of it" {
  tab = open_tab("/?party=friends")
  perform(tab, "2:")
  expect tab.attribute(css("#room-0-1.in-sight"), "data-tip") == "Room A2. Ianthe can see it."
  expect tab.attribute(css("#room-0-0.remembered"), "data-tip")
    == "Room A1. Melitta will remember it for 3 more steps."
  expect tab.attribute(css("#passage-0-0-south.in-sight"), "data-tip")
    == "Wall between A1 and A2. Ianthe can see it."
  expect tab.attribute(css("#room-4-2.unknown"), "data-tip")
    == "Room E3, the hearth. Nobody has it in mind."
  perform(tab, "walk walk")
  expect tab.attribute(css("#passage-0-0-east.mapped"), "data-tip")
    == "Doorway between A1 and B1. It's on Ianthe's map for good."
}

test "friends who have parted are each drawn in their own room, with their own trail" {
  tab = open_tab("/?party=friends")
  perform(tab, "supper@C1 apple@F2 7:")
  expect text_of(tab, ".traits b") == "Drawn to the golden apple. | Following Ianthe."
  perform(tab, "walk walk")
  expect text_of(tab, ".traits b") == "Exploring. | Exploring, alone."
  expect (tab.attribute(role(:img, "Ianthe in F1"), "style") else "").contains("550px 50px")
  expect (tab.attribute(role(:img, "Melitta in F3"), "style") else "").contains("550px 250px")
  expect (tab.attribute(css("[data-hero=ianthe]"), "points") else "").starts_with("542,74 542,126")
  expect (tab.attribute(css("[data-hero=melitta]"), "points") else "").starts_with(
    "534,274 534,326"
  )
}

test "an encounter that would come too soon is crossed out, and uses a labour all the same" {
  tab = open_tab("/?party=coward")
  perform(tab, "lion@C3")
  expect text_of(tab, ".omen[data-room=C3]") == "×" and tab.count(css(".pip.spent")) == 1
}

test "the visit ends when the lamps run dry" {
  tab = open_tab("/?party=coward")
  perform(tab, "C3-C4 B4-C4 1: C4-D4 16:")
  expect text_of(tab, "#oil") == "0 steps"
    and text_of(tab, "#advice").starts_with("The lamps have gone out.")
  expect tab.is_visible("Read the letters") and tab.is_disabled("Lion")
}

test "the key shows a glimpsed floor as the labyrinth paints it" {
  tab = open_tab("/?party=coward")
  perform(tab, "walk")
  expect tab.count(css("#room-0-0.remembered .floor")) == 1
  expect text_of(tab, ".legend li:has(.remembered .floor)") == "Glimpsed: soon forgotten"
}

// A test can't read a colour, but the labyrinth takes its colours from these classes.
test "the key has each floor and wall that the labyrinth shows, and no colours of its own" {
  tab = open_tab("/?party=legend")

  // By now the labyrinth has a floor and a wall of every sort.
  perform(tab, "3:")
  var explained = 0
  for (look, label) in [
    ("in-sight", "In sight: can't change"),
    ("mapped", "On a map: never forgotten"),
    ("remembered", "Glimpsed: soon forgotten"),
    ("unknown", "Unknown: safe to change"),
  ] {
    for part in [".floor", ".slab"] {
      shown = tab.count(css(".board .{look} {part}"))
      explained += shown
      expect text_of(tab, ".legend li:has(.{look} {part})") == if shown > 0 { label } else { "" }
    }
  }

  expect explained == tab.count(css(".board .floor, .board .slab"))
  expect tab.count(css(".legend [style], .legend [fill]")) == 0
}

test "the address of a shut lean visit shows the guest book" {
  tab = open_lean(:coward)
  expect text_of(tab, "#oil") == "20 steps" and not tab.is_visible("The guest book")
  tab.visit("/?party=champion&season=lean" + each("", "&letters=open"))
  expect tab.is_visible("The guest book") and tab.count(css(".board")) == 0
}

test "two tabs can play a party's two seasons in turn" {
  lean = open_lean(:coward)
  ordinary = open_tab("/?party=coward")
  for _ in 0..2 {
    perform(lean, "walk")
    ordinary.click("Undo")
  }

  lean.reload()
  expect (text_of(lean, "#oil"), text_of(ordinary, "#oil")) == ("18 steps", "10 steps")
  lean.click("Start over")
  lean.click("Start again")
  expect (text_of(lean, "#oil"), text_of(ordinary, "#oil")) == ("20 steps", "10 steps")
}

test "a second player is refused by naming the first, and costs nothing" {
  tab = open_lean(:coward)
  expect tab.count(css(".nudge")) == 0
  perform(tab, "bones@C3 lion@B3")
  expect text_of(tab, "#advice")
    == "Only one of us can be on at a time, and just now that's the old bones at C3."
  expect text_of(tab, "#labours") == "1 left" and has_label(tab, "Room B3")
  click_room(tab, "B2")
  expect text_of(tab, "#advice") == "Not while Philon can see into B2."
  perform(tab, "bones@C1")
  expect has_label(tab, "Room C1, the old bones")
  perform(tab, "bones@off")
  expect text_of(tab, "#labours") == "2 left"
  perform(tab, "lion@B3")
  expect has_label(tab, "Room B3, the lion")
}

// The passages that the labyrinth marks as out of place.
fn marked(tab: BrowserTab) -> List<Text> {
  passages: List<Text> = ["C4 and D4", "D4 and E4", "E1 and E2"]
  passages.filter(it => tab.count(css("[aria-label$='between {it}'] .spare-stone")) == 1)
}

test "a third passage is refused by naming the two, which are marked until they're put back" {
  tab = open_lean(:mourners)
  refusal = "Both my stones are in use, for the passage between C4 and D4, "
    + "and the passage between D4 and E4. One has to go back first."
  perform(tab, "C4-D4 D4-E4 E1-E2")
  expect text_of(tab, "#advice") == refusal and marked(tab) == ["C4 and D4", "D4 and E4"]
  perform(tab, "A3-B3")
  expect text_of(tab, "#advice") == "Not while Myrrine can see that passage."
  perform(tab, "walk E1-E2")
  expect text_of(tab, "#advice") == refusal
  perform(tab, "D4-E4 E1-E2")
  expect text_of(tab, "#labours") == "0 left" and marked(tab) == ["C4 and D4", "E1 and E2"]
  perform(tab, "C4-D4")
  expect text_of(tab, "#advice")
    == "Two labours a step is my limit. I should let them walk, or undo a change."
  expect tab.count(css(".board .spare-stone")) == 2
  expect tab.attribute("Doorway between C4 and D4", "data-tip")
    == "Doorway between C4 and D4, out of place. Nobody has it in mind."
  expect text_of(tab, ".legend li:has(.spare-stone)") == "Out of place: uses a stone"
}

test "the screen says which season it is, and where the actor and each stone are in use" {
  tab = open_lean(:legend)
  expect text_of(tab, "#season, .spares dt") == "Lean season | Actor | Stone | Stone"
  for (moves, uses) in [
    ("", "free | free | free"),
    ("host@F2 E1-F1", "You in F2 | E1-F1 | free"),
    ("walk A1-B1", "You in F2 | E1-F1 | A1-B1"),
    ("walk host@off E1-F1", "free | A1-B1 | free"),
  ] {
    perform(tab, moves)
    expect text_of(tab, ".spares dd") == uses
    expect tab.texts(css(".in-use dd")) == tab.texts(css(".spares dd")).filter(it => it != "free")
  }
}

test "in the ordinary season, three passages can be out of place, and none is marked" {
  tab = open_tab("/?party=mourners")
  perform(tab, "C4-D4 D4-E4 1: E1-E2")
  for label in ["Doorway between C4 and D4", "Wall between D4 and E4", "Wall between E1 and E2"] {
    expect has_label(tab, label)
  }

  expect text_of(tab, "#season") == "Ordinary season"
  expect tab.count(css(".spare-stone, .spares")) == 0
}

test "undoing brings back the warning that Theseus is leaving, in time to keep him" {
  tab = open_tab("/?party=legend")
  perform(tab, "bones@B4 lamb@F3 1: host@C2 E1-F1 4: poet@E4 6: sphinx@D5 20:")
  expect text_of(tab, "#advice").starts_with("Phoebe's story can't be finished")
  for _ in 0..4 { tab.click("Undo") }
  expect text_of(tab, "#advice") == "In 4 steps, Theseus will leave while Phoebe still needs him."
  perform(tab, "bones@D4")
  expect not text_of(tab, "#advice").contains("will leave")
  walk_to_the_end(tab)
  tab.click("Diary")
  expect text_of(tab, ".diary li").contains("Step 30. Phoebe tells the story")
  tab.click("Read the letters")
  expect tab.count(css("li.earned")) == 2
}

test "he only suggests walling up the exit when he has a stone for it" {
  tab = open_lean(:coward)
  stones = "I would wall up a doorway, but both my stones are in use."
  perform(tab, "1: A1-B1 D1-E1")
  expect text_of(tab, "#advice") == "In 3 steps, Philon will reach the exit with no story. {stones}"
  perform(tab, "walk")
  warning = "In 2 steps, Philon will reach the exit with no story."
  expect text_of(tab, "#advice") == "{warning} {stones}"
  perform(tab, "D1-E1")
  expect text_of(tab, "#advice") == "{warning} A click on a dark doorway would wall it up."
}

test "he only suggests walling up the exit when he has a labour for it" {
  tab = open_tab("/?party=coward")
  warning = "In 3 steps, Philon will reach the exit with no story."
  perform(tab, "1: A1-B1 D1-E1")
  expect text_of(tab, "#advice")
    == "{warning} I would wall up a doorway, but I have no labour left."
  tab.click("Undo")
  expect text_of(tab, "#advice") == "{warning} A click on a dark doorway would wall it up."
}

// README.md tells a newcomer to click just this.
test "in an empty browser, the first visit is won with three labours" {
  tab = open_tab("/")
  tab.click("Receive your first guest")
  perform(tab, "1: bones@C3 2: lion@B3 3: poet@A4 8:")
  expect text_of(tab, "#news") == "Philon steps out into the daylight."
  tab.click("Read the letters")
  expect tab.count(css("li.earned")) == 3
  expect text_of(tab, "#effort") == "You used 3 labours. A perfect visit can be had with 3."
  expect text_of(tab, ".signature") == "Philon, who stood his ground"
}

test "an unknown season is the ordinary one, and the title says which screen is open" {
  tab = open_tab("/?party=coward&season=winter")
  expect text_of(tab, "#oil") == "16 steps"
  expect tab.title() == "One Brave Moment · Ordinary season · The Minotaur Entertains"
  perform(tab, "1: bones@C3 2: lion@B3 3: poet@A4 8:")
  tab.click("Read the letters")
  expect tab.title() == "Letters home · The Minotaur Entertains"
  tab.visit("/?party=coward&season=lean")
  expect tab.title() == "One Brave Moment · Lean season · The Minotaur Entertains"
}

test "the links lead to the addresses that people may have bookmarked" {
  (link, address) = each(
    ("[data-party=coward]", "/?party=coward"),
    ("[data-lean=coward]", "/?party=coward&season=lean"),
  )
  tab = open_lean(:coward)
  tab.click("Guest book")
  tab.click(css(link))
  expect tab.address() == address
  walk_to_the_end(tab)
  tab.click("Read the letters")
  expect tab.address() == "{address}&letters=open"
}
