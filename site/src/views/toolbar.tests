import test_tabs { css, open_tab, wait }
import ../helpers { has_label, open_lean, perform, text_of }

with test_tabs

test "labours run out, and come back with a step or when a wall is put back" {
  tab = open_tab("/?party=coward")
  perform(tab, "C3-C4 D1-E1 E3-E4")
  expect text_of(tab, "#labours") == "0 left" and has_label(tab, "Doorway between E3 and E4")
  perform(tab, "D1-E1")
  expect text_of(tab, "#labours") == "1 left"
  perform(tab, "walk")
  expect text_of(tab, "#labours, #oil") == "2 left | 15 steps"
  expect has_label(tab, "Philon in B2")
}

test "the keyboard finds the tip on labours, and putting something back costs what it says" {
  tip = "You can move two things between steps. "
    + "Putting one back is free only if it was moved since the last step."
  tab = if each(true, false) { open_lean(:coward) } else { open_tab("/?party=coward") }
  tab.focus("Room A2")
  tab.press("tab")
  wait(1s)
  expect text_of(tab, ".tip") == tip

  (out, back) = each(("D1-E1", "D1-E1"), ("lion@E1", "lion@off"))
  perform(tab, "{out} {back}")
  expect text_of(tab, "#labours") == "2 left"
  perform(tab, "{out} {each(1, 2)}: {back}")
  expect text_of(tab, "#labours") == "1 left"
  expect tab.attribute(css("[data-tip]:has(#labours)"), "data-tip") == tip
}

test "the oil is marked as low for its last four steps" {
  tab = open_tab("/?party=coward")
  perform(tab, "C3-C4 B4-C4 1: C4-D4 11:")
  expect text_of(tab, "#oil") == "5 steps" and tab.count(css("#oil.low")) == 0
  for oil in ["4 steps", "3 steps", "2 steps", "1 step", "0 steps"] {
    perform(tab, "walk")
    expect text_of(tab, "#oil.low") == oil
  }
}

test "the visit ends when the lamps run dry" {
  tab = open_tab("/?party=coward")
  perform(tab, "C3-C4 B4-C4 1: C4-D4 16:")
  expect text_of(tab, "#oil") == "0 steps"
    and text_of(tab, "#advice").starts_with("The lamps have gone out.")
  expect tab.is_visible("Read the letters") and tab.is_disabled("Lion")
}

test "the screen says which season it is, and where the actor and each stone are in use" {
  tab = open_lean(:legend)
  expect text_of(tab, "#season, .spares dt") == "Lean season | Actor | Stone | Stone"
  for (moves, uses) in [
    ("", "free | free | free"),
    ("host@F2 E1-F1", "You in F2 | E1-F1 | free"),
    ("walk A1-B1", "You in F2 | E1-F1 | A1-B1"),
    ("walk host@off E1-F1", "free | A1-B1 | free"),
  ] {
    perform(tab, moves)
    expect text_of(tab, ".spares dd") == uses
    expect tab.texts(css(".in-use dd")) == tab.texts(css(".spares dd")).filter(it => it != "free")
  }
}
