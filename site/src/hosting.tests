// What the host's clicks and keys do.
import json
import test_tabs { BrowserTab, css, open_tab, wait }
import ./helpers { all_stored, click_room, has_label, open_lean, perform, press_all, text_of }
import ./rules/guest_book { Entry, GuestBook }
import ./rules/parties { Party }

with test_tabs

// Picking up, placing and shifting.

test "a player is placed, picked up from the board, moved and sent off" {
  tab = open_tab("/?party=coward")
  perform(tab, "bones@C3")
  expect has_label(tab, "Room C3, the old bones") and text_of(tab, ".omen[data-room=C3]") == "1"
  click_room(tab, "C3")
  click_room(tab, "E1")
  expect has_label(tab, "Room C3") and has_label(tab, "Room E1, the old bones")
  perform(tab, "bones@off")
  expect has_label(tab, "Room E1") and text_of(tab, "#labours") == "2 left"
}

test "a player stays in hand after a refusal, and is put down by a step" {
  tab = open_tab("/?party=coward")
  perform(tab, "lion@B2")
  expect text_of(tab, "#advice") == "Not while Philon can see into B2."
  expect tab.attribute("Lion", "aria-pressed") == "true"
  perform(tab, "walk")
  click_room(tab, "C3")
  expect has_label(tab, "Room C3") and text_of(tab, "#advice").starts_with("To fill a room")
}

test "a second player is refused by naming the first, and costs nothing" {
  tab = open_lean(:coward)
  expect tab.count(css(".nudge")) == 0
  perform(tab, "bones@C3 lion@B3")
  expect text_of(tab, "#advice")
    == "Only one of us can be on at a time, and just now that's the old bones at C3."
  expect text_of(tab, "#labours") == "1 left" and has_label(tab, "Room B3")
  click_room(tab, "B2")
  expect text_of(tab, "#advice") == "Not while Philon can see into B2."
  perform(tab, "bones@C1")
  expect has_label(tab, "Room C1, the old bones")
  perform(tab, "bones@off")
  expect text_of(tab, "#labours") == "2 left"
  perform(tab, "lion@B3")
  expect has_label(tab, "Room B3, the lion")
}

test "a beginner is shown the doorway to wall up, and then what to place" {
  tab = open_tab("/?party=coward")
  expect tab.attribute(css(".nudge"), "transform") == "translate(250 300)"
  perform(tab, "C3-C4")
  expect tab.count(css(".nudge")) == 0
  expect text_of(tab, "#advice").starts_with("Philon needs the old bones.")
  perform(tab, "bones@C3")
  expect text_of(tab, "#advice") == "That's all I can manage for now. Let them take a step."
  perform(tab, "walk")
  expect text_of(tab, "#advice").starts_with("Philon needs the lion.")
  perform(tab, "lion@A3 poet@A4 walk walk")
  expect text_of(tab, "#advice") == "It's all going nicely. Let them take a step."
  expect tab.count(css(".flourish")) == 1
  expect text_of(tab, ".omen[data-room=A3]") == "2" and text_of(tab, ".omen[data-room=A4]") == "3"
}

test "a landmark stays put, and a player can't be put in its room or the exit" {
  tab = open_tab("/?party=champion")
  click_room(tab, "C1")
  expect text_of(tab, "#advice")
    == "That's a landmark, and it stays put. I'll have to bring the guests to it."
  tab.click("Sphinx")
  for room in ["C1", "F4"] {
    click_room(tab, room)
    expect text_of(tab, "#advice, #labours") == "That room is spoken for. | 2 left"
    expect tab.attribute("Sphinx", "aria-pressed") == "true"
  }

  click_room(tab, "E1")
  expect has_label(tab, "Room E1, the sphinx") and text_of(tab, "#labours") == "1 left"
}

test "once the visit is over a click only brings an excuse, and one undo takes back the last step" {
  tab = open_tab("/?party=coward")
  perform(tab, "4:")
  if each(true, false) { perform(tab, "A1-B1") } else { click_room(tab, "E1") }
  expect text_of(tab, "#advice") == "The visit is over. I could undo a step, or start again."
  tab.click("Undo")
  expect has_label(tab, "Philon in C3") and text_of(tab, "#oil") == "13 steps"
}

test "with no labour left a third shift is refused, and a number still picks up or puts down" {
  tab = open_tab("/?party=coward")
  perform(tab, "C3-C4 D1-E1 E3-E4")
  expect text_of(tab, "#advice")
    == "Two labours a step is my limit. I should let them walk, or put something back."
  for (key, held) in [("3", "Poet"), ("3", ""), ("4", "")] {
    tab.press(key)
    expect text_of(tab, ".player[aria-pressed=true]") == held
  }
}

test "Escape puts a player down, and nothing is picked up once the visit is over" {
  tab = open_tab("/?party=coward")
  tab.press("2")
  expect text_of(tab, "#advice") == "Now to choose a dark room for the lion."
  tab.press("escape")
  expect tab.count(css(".placing")) == 0
  press_all(tab, "w w w w 2 w")
  expect tab.count(css(".placing")) == 0 and text_of(tab, "#oil") == "12 steps"
}

// Walking on.

fn walk_on(tab: BrowserTab) {
  tab.click("Walk on until something happens")
  wait(10s)
}

test "walking on stops at the first thing that happens" {
  tab = open_tab("/?party=coward")
  perform(tab, "bones@C3 lion@B3")
  walk_on(tab)
  expect has_label(tab, "Philon in C3") and text_of(tab, "#oil") == "13 steps"

  // It can be started again, and here the very next step has news.
  for oil in ["12 steps", "8 steps"] {
    walk_on(tab)
    expect text_of(tab, "#oil") == oil
  }
}

test "walking on stops short of the end while there's tidying to do, but not twice" {
  tab = open_lean(:champion)
  perform(tab, "2: C1-C2 5: D1-E1 sphinx@D1 9:")
  walk_on(tab)
  expect text_of(tab, "#oil") == "{26 - 13} steps"
  expect text_of(tab, "#advice")
    == "Every story is told. Still to put back: the sphinx at D1, "
      + "the passage between C1 and C2, and the passage between D1 and E1."
  walk_on(tab)
  expect text_of(tab, "#oil") == "{26 - 14} steps" and tab.is_visible("Read the letters")
}

test "walking on stops short of the lamps running dry, too" {
  tab = open_lean(:mourners)
  perform(tab, "1: C4-D4 4: shade@D2 5: E1-E2 9: C4-D4 D4-E4 29:")
  walk_on(tab)
  expect text_of(tab, "#oil") == "1 step"
}

test "walking on goes to the end if all is tidy, a story is untold, or the season is ordinary" {
  (party, season, moves) = each(
    (Party.friends, "lean", "1: supper@C2 6: supper@off apple@F2 13: apple@off 25:"),
    (:coward, "lean", "D1-E1 lion@E1"),
    (:champion, "ordinary", "2: C1-C2 5: D1-E1 sphinx@D1 9:"),
  )
  tab = open_lean(party)
  tab.visit("/?party={party.name}&season={season}")
  if season == "ordinary" {
    tab.click("Start over")
    tab.click("Start again")
  }

  perform(tab, moves)
  walk_on(tab)
  expect tab.is_visible("Read the letters")
}

test "walking on stops when the host does anything else" {
  tab = open_tab("/?party=champion")
  tab.press("f")
  wait(500ms)
  key = each("f", "escape", "1", "?", "z")
  tab.press(key)
  wait(10s)
  expect text_of(tab, "#oil") == if key == "z" { "21 steps" } else { "20 steps" }
}

test "walking on stops at a click on a room, even one that does nothing" {
  tab = open_tab("/?party=coward")
  tab.press("f")
  click_room(tab, "E1")
  wait(10s)
  expect text_of(tab, "#advice").starts_with("To fill a room")
  expect text_of(tab, "#oil") == "15 steps"
}

test "walking on stops when the host goes to the guest book" {
  tab = open_tab("/?party=champion")
  tab.press("f")
  tab.click("Guest book")
  wait(10s)
  tab.back()
  expect text_of(tab, "#oil") == "21 steps"
}

// Rehearsals.

test "a rehearsal plays a solution, and neither touches the real visit nor earns laurels" {
  tab = open_tab("/?party=coward")
  perform(tab, "D1-E1 1:")
  tab.click("Watch a solution")
  expect has_label(tab, "Philon in A2")
  press_all(tab, "w z z f 1")
  perform(tab, "E3-E4")
  wait(20s)
  expect text_of(tab, ".guest li b") == "✓ Setup | ✓ Test | ✓ Witness"
  tab.click("Stop watching")
  expect has_label(tab, "Philon in B2") and has_label(tab, "Wall between D1 and E1")
  expect has_label(tab, "Doorway between E3 and E4")
  tab.click("Guest book")
  expect tab.count(css(".wreath.earned")) == 0
}

test "in the lean season, a rehearsal plays the lean solution" {
  tab = open_lean(:coward)
  tab.click("Watch a solution")
  wait(30s)
  expect text_of(tab, ".guest li b") == "✓ Setup | ✓ Test | ✓ Witness"
  expect text_of(tab, "#oil") == "2 steps" and tab.count(css(".figure")) == 0
  tab.click("Stop watching")
  expect text_of(tab, "#oil") == "20 steps"
}

// What the minotaur says and holds when the visit moves on without him.

test "a refusal isn't repeated once another tab has seen the guest out" {
  tab = open_tab("/?party=coward")
  perform(tab, "lion@B2")
  perform(open_tab("/?party=coward"), "4:")
  expect text_of(tab, "#advice") == "They've gone. The post should be here any day."
}

// What the minotaur says, and whether he has a player in hand.
fn mood_of(tab: BrowserTab) -> (Text, Int) { (text_of(tab, "#advice"), tab.count(css(".placing"))) }

test "however the visit moves on, the minotaur speaks of it as it now is" {
  tab = open_tab("/?party=champion")
  other = open_tab("/?party=champion")
  mover = each("hurry", "w", "z")
  tab.press(if mover == "hurry" { "f" } else { "w" })

  // An empty room, a landmark, a passage in sight and a player to pick up.
  tab.click(css(each("#room-5-2", "#room-2-0", "#passage-0-2-east", ".player")))
  (mood, as_clicked) = (mood_of(tab), all_stored(tab))
  expect mood != mood_of(other)
  if mover != "hurry" { other.press(mover) }
  wait(10s)
  has_moved_on = all_stored(tab) != as_clicked
  expect mood_of(tab) == if has_moved_on { mood_of(other) } else { mood }
}

test "playing another party in another tab leaves a player in hand" {
  tab = open_tab("/?party=coward")
  tab.click("Lion")
  perform(open_tab("/?party=champion"), "walk")
  expect mood_of(tab) == ("Now to choose a dark room for the lion.", 1)
}

// "Put everything back".

const button = "Put everything back"

// A lean visit, played by clicks as far as these moves go.
fn open_at(party: Party, moves: Str) -> BrowserTab {
  tab = open_lean(party)
  perform(tab, moves)
  tab
}

// Where the actor and the two stones are in use, the labours that are left, and the oil.
fn gauges(tab: BrowserTab) -> Text { text_of(tab, ".spares dd, #labours, #oil") }

fn expect_four_laurels(tab: BrowserTab, labours: Int) {
  tab.click("Read the letters")
  expect tab.count(css("li.earned")) == 4
  expect text_of(tab, "#effort").starts_with("You used {labours} labours.")
  expect text_of(tab, ".to-company").contains("Everything is back")
}

test "one press puts back a player and a passage, and one undo brings both out again" {
  tab = open_at(
    :coward,
    "1: C3-C4 bones@C1 5: C3-C4 D2-D3 8: bones@off lion@D1 12: lion@off poet@A3 17:",
  )
  tab.click(button)
  expect gauges(tab) == "free | free | free | 0 left | 3 steps"
  expect text_of(tab, "#advice")
    == "I sent off the poet at A3, and put back the passage between D2 and D3. Everything is back."
  tab.click("Undo")
  expect gauges(tab) == "Poet in A3 | D2-D3 | free | 2 left | 3 steps"
  expect text_of(tab, "#advice").starts_with("Every story is told. Still to put back")
  tab.press("b")
  perform(tab, "walk")
  expect_four_laurels(tab, 10)
}

test "what there's no labour for stays out, and a press that changes nothing isn't undone" {
  tab = open_at(:champion, "2: C1-C2 5: D1-E1 sphinx@D1 12:")
  still_out = "Still out, as I have no labour left: the passage between D1 and E1."
  tab.click(button)
  expect gauges(tab) == "free | D1-E1 | free | 0 left | 14 steps"
  expect text_of(tab, "#advice")
    == "I sent off the sphinx at D1, and put back the passage between C1 and C2. {still_out}"
  pressed_once = all_stored(tab)
  tab.click(button)
  expect all_stored(tab) == pressed_once
  expect text_of(tab, "#advice.complaint") == "I can't put anything back just now. {still_out}"
  tab.click("Undo")
  expect gauges(tab) == "Sphinx in D1 | C1-C2 | D1-E1 | 2 left | 14 steps"

  tab.click(button)
  perform(tab, "walk")
  tab.click(button)
  expect gauges(tab) == "free | free | free | 1 left | 13 steps"
  perform(tab, "walk")
  expect_four_laurels(tab, 6)
}

test "a press wins back this step's labours, and is one undo after a reload too" {
  tab = open_lean(:mourners)
  expect tab.is_disabled(button)
  perform(tab, "C4-D4 D4-E4")
  expect gauges(tab) == "free | C4-D4 | D4-E4 | 0 left | 32 steps"
  tab.click(button)
  expect gauges(tab) == "free | free | free | 2 left | 32 steps" and tab.is_disabled(button)
  tab.reload()
  tab.click("Undo")
  expect gauges(tab) == "free | C4-D4 | D4-E4 | 0 left | 32 steps"
  tab.click("Undo")
  expect gauges(tab) == "free | C4-D4 | free | 1 left | 32 steps"
}

test "a labour that's won back pays for a third thing, and whoever is in hand is put down" {
  tab = open_at(:mourners, "shade@D2 C4-D4 1: E1-E2")
  tab.click("Shade")
  tab.click(button)
  expect gauges(tab) == "free | free | free | 0 left | 31 steps"
  expect tab.count(css(".placing")) == 0 and tab.attribute("Shade", "aria-pressed") == "false"
  var book = GuestBook()
  entry = json.decode<Entry>(tab.stored(:local, "guest-book/mourners/lean") else "")
  booking = Booking { party: :mourners, season: :lean }
  book.set_entry(booking, entry)
  expect book.visit(booking).labours_spent() == 4
}

test "what a press puts back can be noticed, and the minotaur warns of it" {
  tab = open_at(:mourners, "1: C4-D4 4: shade@D2 5: E1-E2 9: E1-E2 10:")
  tab.click(button)
  expect has_label(tab, "Room D2") and has_label(tab, "Wall between C4 and D4")
  expect text_of(tab, "#advice").ends_with(
    "Everything is back. Careful! In 1 step, Myrrine will notice a change between C4 and D4."
  )
  expect text_of(tab, ".suspicion") == "Suspects nothing | Suspects nothing"
  perform(tab, "walk")
  tab.click("Diary")
  doubt = "frowns: the map shows a doorway between C4 and D4, where there's now a wall."
  expect text_of(tab, ".doubt") == "Step 11. Myrrine {doubt} | Step 11. Nikias {doubt}"
}

test "once the visit is over nothing goes back, and his letter owns up to it" {
  tab = open_at(:champion, "2: C1-C2 5: D1-E1 sphinx@D1 14:")
  screen = tab.screen()
  tab.press("b")
  expect tab.is_disabled(button) and tab.screen() == screen
  tab.click("Read the letters")
  letter = text_of(tab, ".to-company")
  expect letter.contains(
    "I didn't put back the sphinx at D1, the passage between C1 and C2, and the passage between D1 and E1."
  )

  // "I left out the sphinx" would read as if he had skipped her scene.
  expect not letter.contains("left out")
}

test "nothing goes back during a rehearsal" {
  tab = open_at(:mourners, "C4-D4")
  as_left = all_stored(tab)
  tab.click("Watch a solution")
  for _ in 0..35 {
    tab.press("b")
    expect tab.is_disabled(button) and tab.is_visible("Stop watching")
    wait(900ms)
  }

  tab.click("Stop watching")
  expect gauges(tab) == "free | C4-D4 | free | 1 left | 32 steps" and all_stored(tab) == as_left
}

test "an ordinary visit has neither the button nor the key" {
  tab = open_tab("/?party=mourners")
  perform(tab, "C4-D4")
  screen = tab.screen()
  tab.press("b")
  expect not screen.contains(button) and tab.screen() == screen
  expect has_label(tab, "Doorway between C4 and D4")
}

test "a press stops walking on, and B doesn't while nothing is out" {
  (moves, oil) = each(("E1-E2", "31 steps"), ("", "30 steps"))
  tab = open_at(:mourners, moves)
  tab.press("f")
  tab.press("b")
  wait(500ms)
  expect text_of(tab, "#oil") == oil
}

test "a press that can put nothing back still puts a player down" {
  tab = open_at(:champion, "2: C1-C2 5: D1-E1 sphinx@D1 8:")
  tab.click("Sphinx")
  tab.press("b")
  expect gauges(tab) == "Sphinx in D1 | C1-C2 | D1-E1 | 2 left | 18 steps"
  expect tab.count(css(".placing")) == 0
  expect text_of(tab, "#advice").contains("Still out, in sight of Kallisto: the sphinx at D1, ")
}

test "he stops speaking of a press once this tab or another moves the visit on" {
  tab = open_at(:mourners, "C4-D4")
  other = open_tab("/?party=mourners&season=lean")
  tab.click(button)
  wait(10s)
  expect text_of(tab, "#advice").starts_with("I put back the passage between C4 and D4.")
  expect gauges(other) == gauges(tab)
  key = each("w", "z")
  if each(true, false) { tab.press(key) } else { other.press(key) }
  expect text_of(tab, "#advice") == text_of(other, "#advice")
}

test "in a browser, the keys still work after a click has disabled the button" {
  tab = open_at(:mourners, "C4-D4")
  tab.resize(390, 800)
  tab.click(button)
  expect tab.is_disabled(button) and not tab.overflows_horizontally(css("html"))
  tab.press("z")
  expect gauges(tab) == "free | C4-D4 | free | 1 left | 32 steps"
}
