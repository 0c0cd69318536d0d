import test_tabs { BrowserTab, css, open_tab, role }
import ../helpers { has_label, open_lean, perform, text_of }

with test_tabs

test "the board shows the visitor, what he can see and where he's going" {
  tab = open_tab("/?party=coward")
  expect has_label(tab, "Philon in A2")
  expect (tab.count(css(".room")), tab.count(css(".room.in-sight"))) == (20, 4)
  expect tab.attribute(css("[data-hero=philon]"), "points")
    == "74,158 126,158 174,158 226,158 242,174 242,226 242,274 242,326"
}

test "a wall shifts in the dark, but not in sight" {
  tab = open_tab("/?party=coward")
  expect text_of(tab, "#advice")
    .starts_with("In 4 steps, Philon will reach the exit with no story.")
  perform(tab, "C3-C4 C2-C3")
  expect has_label(tab, "Wall between C3 and C4") and has_label(tab, "Doorway between C2 and C3")
  expect text_of(tab, "#advice") == "Not while Philon can see that passage."
}

test "a change to something remembered is outlined, and its doubt is foreseen" {
  tab = open_tab("/?party=coward")
  perform(tab, "walk")
  expect text_of(tab, "[aria-label='Room A1'] .countdown") == "1"
  perform(tab, "bones@C3 lion@B3 walk poet@A4 walk walk walk walk C2-C3")
  expect tab.count(css(".belied")) == 1 and text_of(tab, ".omen[data-room=C4]") == "?"
  expect text_of(tab, "#advice")
    == "Careful! In 2 steps, Philon will notice a change between C2 and C3."
}

test "each spot is colored and described by what the guests know of it" {
  tab = open_tab("/?party=friends")
  perform(tab, "2:")
  expect tab.attribute(css("#room-0-1.in-sight"), "data-tip") == "Room A2. Ianthe can see it."
  expect tab.attribute(css("#room-0-0.remembered"), "data-tip")
    == "Room A1. Melitta will remember it for 3 more steps."
  expect tab.attribute(css("#passage-0-0-south.in-sight"), "data-tip")
    == "Wall between A1 and A2. Ianthe can see it."
  expect tab.attribute(css("#room-4-2.unknown"), "data-tip")
    == "Room E3, the hearth. Nobody has it in mind."
  perform(tab, "walk walk")
  expect tab.attribute(css("#passage-0-0-east.mapped"), "data-tip")
    == "Doorway between A1 and B1. It's on Ianthe's map for good."
}

test "friends who have parted are each drawn in their own room, with their own trail" {
  tab = open_tab("/?party=friends")
  perform(tab, "supper@C1 apple@F2 7:")
  expect text_of(tab, ".traits b") == "Drawn to the golden apple. | Following Ianthe."
  perform(tab, "walk walk")
  expect text_of(tab, ".traits b") == "Exploring. | Exploring, alone."
  expect (tab.attribute(role(:img, "Ianthe in F1"), "style") else "").contains("550px 50px")
  expect (tab.attribute(role(:img, "Melitta in F3"), "style") else "").contains("550px 250px")
  expect (tab.attribute(css("[data-hero=ianthe]"), "points") else "").starts_with("542,74 542,126")
  expect (tab.attribute(css("[data-hero=melitta]"), "points") else "").starts_with(
    "534,274 534,326"
  )
}

test "an encounter that would come too soon is crossed out, and uses a labour all the same" {
  tab = open_tab("/?party=coward")
  perform(tab, "lion@C3")
  expect text_of(tab, ".omen[data-room=C3]") == "×" and tab.count(css(".pip.spent")) == 1
}

test "the key shows a glimpsed floor as the labyrinth paints it" {
  tab = open_tab("/?party=coward")
  perform(tab, "walk")
  expect tab.count(css("#room-0-0.remembered .floor")) == 1
  expect text_of(tab, ".legend li:has(.remembered .floor)") == "Glimpsed: soon forgotten"
}

// A test can't read a colour, but the labyrinth takes its colours from these classes.
test "the key has each floor and wall that the labyrinth shows, and no colours of its own" {
  tab = open_tab("/?party=legend")

  // By now the labyrinth has a floor and a wall of every sort.
  perform(tab, "3:")
  var explained = 0
  for (look, label) in [
    ("in-sight", "In sight: can't change"),
    ("mapped", "On a map: never forgotten"),
    ("remembered", "Glimpsed: soon forgotten"),
    ("unknown", "Unknown: safe to change"),
  ] {
    for part in [".floor", ".slab"] {
      shown = tab.count(css(".board .{look} {part}"))
      explained += shown
      expect text_of(tab, ".legend li:has(.{look} {part})") == if shown > 0 { label } else { "" }
    }
  }

  expect explained == tab.count(css(".board .floor, .board .slab"))
  expect tab.count(css(".legend [style], .legend [fill]")) == 0
}

// The passages that the labyrinth marks as out of place.
fn marked(tab: BrowserTab) -> List<Text> {
  passages: List<Text> = ["C4 and D4", "D4 and E4", "E1 and E2"]
  passages.filter(it => tab.count(css("[aria-label$='between {it}'] .spare-stone")) == 1)
}

test "a third passage is refused by naming the two, which are marked until they're put back" {
  tab = open_lean(:mourners)
  refusal = "Both my stones are in use, for the passage between C4 and D4, "
    + "and the passage between D4 and E4. One has to go back first."
  perform(tab, "C4-D4 D4-E4 E1-E2")
  expect text_of(tab, "#advice") == refusal and marked(tab) == ["C4 and D4", "D4 and E4"]
  perform(tab, "A3-B3")
  expect text_of(tab, "#advice") == "Not while Myrrine can see that passage."
  perform(tab, "walk E1-E2")
  expect text_of(tab, "#advice") == refusal
  perform(tab, "D4-E4 E1-E2")
  expect text_of(tab, "#labours") == "0 left" and marked(tab) == ["C4 and D4", "E1 and E2"]
  perform(tab, "C4-D4")
  expect text_of(tab, "#advice")
    == "Two labours a step is my limit. I should let them walk, or undo a change."
  expect tab.count(css(".board .spare-stone")) == 2
  expect tab.attribute("Doorway between C4 and D4", "data-tip")
    == "Doorway between C4 and D4, out of place. Nobody has it in mind."
  expect text_of(tab, ".legend li:has(.spare-stone)") == "Out of place: uses a stone"
}

test "in the ordinary season, three passages can be out of place, and none is marked" {
  tab = open_tab("/?party=mourners")
  perform(tab, "C4-D4 D4-E4 1: E1-E2")
  for label in ["Doorway between C4 and D4", "Wall between D4 and E4", "Wall between E1 and E2"] {
    expect has_label(tab, label)
  }

  expect text_of(tab, "#season") == "Ordinary season"
  expect tab.count(css(".spare-stone, .spares")) == 0
}

test "holding Enter on a doorway walls it up once" {
  tab = open_tab("/?party=coward")
  tab.focus("Doorway between C3 and C4")
  tab.key_down("enter")
  tab.key_repeat("enter")
  tab.key_up("enter")
  expect has_label(tab, "Wall between C3 and C4")
}

test "Alt with the left arrow is the browser's Back, and doesn't move the cursor" {
  tab = open_tab("/?party=coward")
  tab.focus("Room C3")
  tab.press("alt+left")
  expect tab.is_focused("Room C3")
}

test "in the labyrinth, a chord does nothing, and a held key chooses only once" {
  tab = open_tab("/?party=coward")
  key = each("enter", "space", "left", "right", "up", "down")
  tab.focus("Doorway between C3 and C4")
  for modifier in ["alt", "ctrl", "meta"] { tab.press("{modifier}+{key}") }
  expect tab.is_focused("Doorway between C3 and C4") and tab.is_disabled("Undo")

  tab.key_down(key)
  tab.key_repeat(key)
  tab.key_up(key)
  expect tab.is_focused(match key {
    "left" => "Doorway between A3 and A4"
    "right" => "Doorway between E3 and E4"
    "up" => "Doorway between C2 and C3"
    "down" => "Room C4, the way out"
    else => "Wall between C3 and C4"
  })
}
