import test_tabs { css, open_tab, wait }
import ../helpers { has_label, perform, text_of, walk_to_the_end }

with test_tabs

test "a guest's card ticks off the beats in order, and the diary tells what happened" {
  tab = open_tab("/?party=coward")
  tab.click("Diary")
  expect tab.is_visible("Nothing worth writing down has happened yet.")
  perform(tab, "bones@C3 poet@B3 1: lion@A4 2:")
  expect text_of(tab, ".traits b") == "Drawn to the old bones."
  perform(tab, "walk walk walk walk")
  expect text_of(tab, ".guest li b") == "✓ Setup | ✓ Test | 3 Witness"
  expect tab.texts(css(".diary li")) == [
    "Step 3. Philon counts the bones, and learns exactly what he's afraid of.",
    "Step 4. Philon meets the poet too soon, and it means nothing yet.",
    "Step 6. The lion roars on cue. Philon's knees knock, but his feet stay put.",
  ]
  expect text_of(tab, "#news").starts_with("The lion roars")
}

test "a map has ink for the rooms walked, and pencil for what's still remembered" {
  tab = open_tab("/?party=coward")
  expect (tab.count(css(".inked")), tab.count(css(".pencilled"))) == (1, 3)
  perform(tab, "2:")
  expect (tab.count(css(".inked")), tab.count(css(".pencilled"))) == (4, 2)
}

test "a map stays wrong until its owner sees better, and then they're uneasy" {
  tab = open_tab("/?party=coward")
  perform(tab, "bones@C3 lion@B3 1: poet@A4 6: C2-C3 7:")
  new_wall = css(".inked[transform='translate(250 200)']")
  expect tab.count(new_wall) == 0 and text_of(tab, ".suspicion") == "Suspects nothing"
  perform(tab, "walk")
  expect tab.count(new_wall) == 1 and tab.count(css(".query")) == 1
  expect text_of(tab, ".suspicion") == "Uneasy" and tab.count(css(".puzzled")) == 1
  expect text_of(tab, "#news").starts_with(
    "Philon frowns: the map shows a doorway between C2 and C3, where there's now a wall."
  )
}

test "each guest has a map of their own" {
  tab = open_tab("/?party=legend")
  expect tab.count(css(".inked")) == 1
  tab.click("Theseus's map")

  // There is one wall at the entrance, one at B4, and two at each of the five rooms after that.
  expect tab.count(css(".inked")) == 12
}

test "a card says what each beat calls for" {
  tab = open_tab("/?party=miser")
  expect text_of(tab, "[data-guest=kreon] li span")
    == "the hoard | the lost lamb, without Chloe | Chloe again"
  expect text_of(tab, "[data-guest=kreon] .traits")
    .ends_with("Remembers 3 steps. Goes off alone after the setup.")
}

test "a map traces the way from the entrance" {
  tab = open_tab("/?party=coward")
  perform(tab, "2:")
  expect tab.attribute(css(".walked"), "points") == "74,157 126,157 174,157 226,157"
}

test "an encounter in the wrong company is foreseen, stops the walk, and is told of" {
  tab = open_tab("/?party=legend")
  tab.click("Diary")
  perform(tab, "poet@C4 sphinx@F1 6:")
  expect text_of(tab, ".omen[data-room=F1]") == "×"
  tab.click("Walk on until something happens")
  wait(10s)
  expect has_label(tab, "Phoebe in F1") and text_of(tab, "#oil") == "23 steps"
  line = "Phoebe reaches the sphinx with Theseus, who has to be somewhere else."
  expect text_of(tab, "#news") == line
  expect tab.texts(css(".diary li")).filter(it => it.starts_with("Step 9.")) == ["Step 9. {line}"]

  walk_to_the_end(tab)
  expect text_of(tab, "#oil") == "16 steps"
  tab.click("Read the letters")
  expect text_of(tab, "[aria-label^=Phoebe] p").contains(
    "all of them were about Grandfather. "
      + "I found the sphinx, but Grandfather was with me, and nothing came of it. |"
  )
  expect tab.count(css("li.earned")) == 0
}

test "each card says why its guest is going where they are" {
  tab = open_tab("/?party=legend")
  (step, reasons) = each(
    (11, "Waiting for Theseus. | Following Drakon. | Hurrying to Drakon."),
    (12, "Waiting for Theseus. | Following Drakon. | Hurrying to Drakon."),
    (19, "Making for the daylight. |"),
  )
  perform(tab, "3: bones@D4 4: host@E4 5: lamb@F3 6: sphinx@F1 7: poet@F2 {step}:")
  expect text_of(tab, ".traits b").starts_with(reasons)
}

test "a card says that its guest has gone home, while the others are still inside" {
  tab = open_tab("/?party=legend")
  perform(tab, "bones@B4 lamb@F3 1: host@C2 E1-F1 20:")
  expect text_of(tab, "[data-guest=theseus] .traits b") == "Gone home."
}

test "two doubts in one step take a guest from suspecting nothing to knowing" {
  tab = open_tab("/?party=coward")
  perform(tab, "bones@C3 lion@B3 1: poet@A4 6: C3-D3 C2-D2 7:")
  expect text_of(tab, ".suspicion") == "Suspects nothing"
  perform(tab, "walk")
  expect text_of(tab, ".suspicion") == "Knows it's arranged"
}
