import test_tabs { BrowserTab, css, open_tab, wait }
import ../helpers { all_stored, click_room, has_label, open_lean, perform, text_of }
import ../rules/parties { Party }

with test_tabs

fn press_all(tab: BrowserTab, keys: Str) {
  for key in keys.words() { tab.press(key) }
}

test "a visit can be played with the keyboard alone" {
  tab = open_tab("/?party=coward")
  tab.focus(css("[aria-label='Room A2']"))
  press_all(tab, "left right right right right down down 1 enter down space w")
  expect has_label(tab, "Room C3, the old bones") and has_label(tab, "Wall between C3 and C4")
  expect has_label(tab, "Philon in B2")

  // The cursor runs along a line of passages, and stops at the outer wall.
  press_all(tab, "z right right right")
  expect has_label(tab, "Philon in A2") and tab.is_focused("Doorway between E3 and E4")
  expect tab.count(css(".board [tabindex='0']")) == 1
}

test "holding Enter on a doorway walls it up once" {
  tab = open_tab("/?party=coward")
  tab.focus("Doorway between C3 and C4")
  tab.key_down("enter")
  tab.key_repeat("enter")
  tab.key_up("enter")
  expect has_label(tab, "Wall between C3 and C4")
}

test "Alt with the left arrow is the browser's Back, and doesn't move the cursor" {
  tab = open_tab("/?party=coward")
  tab.focus("Room C3")
  tab.press("alt+left")
  expect tab.is_focused("Room C3")
}

test "in the labyrinth, a chord does nothing, and a held key chooses only once" {
  tab = open_tab("/?party=coward")
  key = each("enter", "space", "left", "right", "up", "down")
  tab.focus("Doorway between C3 and C4")
  for modifier in ["alt", "ctrl", "meta"] { tab.press("{modifier}+{key}") }
  expect tab.is_focused("Doorway between C3 and C4") and tab.is_disabled("Undo")

  tab.key_down(key)
  tab.key_repeat(key)
  tab.key_up(key)
  expect tab.is_focused(match key {
    "left" => "Doorway between A3 and A4"
    "right" => "Doorway between E3 and E4"
    "up" => "Doorway between C2 and C3"
    "down" => "Room C4, the way out"
    else => "Wall between C3 and C4"
  })
}

const tip_on_labours = "You can move two things between steps. "
  + "Putting one back is free only if it was moved since the last step."

test "the keyboard can find out when putting something back is free" {
  tab = open_tab("/?party=coward")
  tab.focus("Room A2")
  tab.press("tab")
  wait(1s)
  expect text_of(tab, ".tip") == tip_on_labours
}

fn labours_tip(tab: BrowserTab) -> Text {
  tab.attribute(css("[data-tip]:has(#labours)"), "data-tip") else ""
}

test "putting a wall back is free before a step and takes a labour after it, as the tip says" {
  tab = open_tab("/?party=coward")
  perform(tab, "D1-E1 D1-E1")
  expect text_of(tab, "#labours") == "2 left"
  perform(tab, "D1-E1 walk D1-E1")
  expect text_of(tab, "#labours") == "1 left" and labours_tip(tab) == tip_on_labours
}

test "in either season, putting back a wall or a player costs what the tip leads one to expect" {
  tab = if each(true, false) { open_lean(:coward) } else { open_tab("/?party=coward") }
  (out, back) = each(("D1-E1", "D1-E1"), ("lion@E1", "lion@off"))
  steps = each(0, 1, 2)
  perform(tab, "{out} {steps}: {back}")
  is_said_to_be_free = steps == 0 or not labours_tip(tab).contains("moved since the last step")
  expect text_of(tab, "#labours") == if is_said_to_be_free { "2 left" } else { "1 left" }
}

test "every tip is on something that takes the focus" {
  tab = open_tab("/?party={each(Party.all).name}")
  expect tab.count(css("[data-tip]")) > 0
  expect tab.texts(css("[data-tip]:not(button, a[href], [tabindex=\"0\"], .board [tabindex])"))
    == []
}

test "Escape puts a player down, and nothing is picked up once the visit is over" {
  tab = open_tab("/?party=coward")
  tab.press("2")
  expect text_of(tab, "#advice") == "Now to choose a dark room for the lion."
  tab.press("escape")
  expect tab.count(css(".placing")) == 0
  press_all(tab, "w w w w 2 w")
  expect tab.count(css(".placing")) == 0 and text_of(tab, "#oil") == "12 steps"
}

test "the party stands still while the help is open" {
  tab = open_tab("/?party=coward")
  tab.press("?")
  expect tab.is_visible("The rules of the house")
  tab.press("w")
  tab.click("Back to my guests")
  expect has_label(tab, "Philon in A2") and not tab.is_visible("The rules of the house")
}

test "the help explains the lean season" {
  tab = open_lean(:coward)
  tab.press("?")
  expect text_of(tab, ".help .lean h3, .help .lean b")
    == "The lean season | One player. | Two passages. | Put everything back. | A fourth laurel."
  expect text_of(tab, ".help .lean p")
    .ends_with("2 spare stones, and the lamps last 4 steps longer.")
}

test "the help lists B in a lean visit alone, and B does nothing while it's open" {
  tab = open_lean(:mourners)
  perform(tab, "C4-D4")
  press_all(tab, "? b")
  expect tab.texts(css(".help dt, .help dd")).has("Put everything back")
  tab.click("Back to my guests")
  expect has_label(tab, "Doorway between C4 and D4")
  tab.visit("/?party=mourners")
  tab.press("?")
  expect not tab.texts(css(".help dt, .help dd")).has("Put everything back")
}

test "walking on stops at the first thing that happens" {
  tab = open_tab("/?party=coward")
  perform(tab, "bones@C3 lion@B3")
  tab.click("Walk on until something happens")
  wait(10s)
  expect has_label(tab, "Philon in C3") and text_of(tab, "#oil") == "13 steps"

  // It can be started again, and here the very next step has news.
  for oil in ["12 steps", "8 steps"] {
    tab.click("Walk on until something happens")
    wait(10s)
    expect text_of(tab, "#oil") == oil
  }
}

fn walk_on(tab: BrowserTab) {
  tab.click("Walk on until something happens")
  wait(10s)
}

test "walking on stops short of the end while there's tidying to do, but not twice" {
  tab = open_lean(:champion)
  perform(tab, "2: C1-C2 5: D1-E1 sphinx@D1 9:")
  walk_on(tab)
  expect text_of(tab, "#oil") == "{26 - 13} steps"
  expect text_of(tab, "#advice")
    == "Every story is told. Still to put back: the sphinx at D1, "
      + "the passage between C1 and C2, and the passage between D1 and E1."
  walk_on(tab)
  expect text_of(tab, "#oil") == "{26 - 14} steps" and tab.is_visible("Read the letters")
}

test "walking on stops short of the lamps running dry, too" {
  tab = open_lean(:mourners)
  perform(tab, "1: C4-D4 4: shade@D2 5: E1-E2 9: C4-D4 D4-E4 29:")
  walk_on(tab)
  expect text_of(tab, "#oil") == "1 step"
}

test "walking on goes to the end if all is tidy, a story is untold, or the season is ordinary" {
  (party, season, moves) = each(
    (Party.friends, "lean", "1: supper@C2 6: supper@off apple@F2 13: apple@off 25:"),
    (:coward, "lean", "D1-E1 lion@E1"),
    (:champion, "ordinary", "2: C1-C2 5: D1-E1 sphinx@D1 9:"),
  )
  tab = open_lean(party)
  tab.visit("/?party={party.name}&season={season}")
  if season == "ordinary" {
    tab.click("Start over")
    tab.click("Start again")
  }

  perform(tab, moves)
  walk_on(tab)
  expect tab.is_visible("Read the letters")
}

test "walking on stops when the host does anything else" {
  tab = open_tab("/?party=champion")
  tab.press("f")
  wait(500ms)
  key = each("f", "escape", "1", "?", "z")
  tab.press(key)
  wait(10s)
  expect text_of(tab, "#oil") == if key == "z" { "21 steps" } else { "20 steps" }
}

test "walking on stops at a click on a room, even one that does nothing" {
  tab = open_tab("/?party=coward")
  tab.press("f")
  click_room(tab, "E1")
  wait(10s)
  expect text_of(tab, "#advice").starts_with("To fill a room")
  expect text_of(tab, "#oil") == "15 steps"
}

test "a refusal isn't repeated once another tab has seen the guest out" {
  tab = open_tab("/?party=coward")
  perform(tab, "lion@B2")
  perform(open_tab("/?party=coward"), "4:")
  expect text_of(tab, "#advice") == "They've gone. The post should be here any day."
}

// What the minotaur says, and whether he has a player in hand.
fn mood_of(tab: BrowserTab) -> (Text, Int) { (text_of(tab, "#advice"), tab.count(css(".placing"))) }

test "however the visit moves on, the minotaur speaks of it as it now is" {
  tab = open_tab("/?party=champion")
  other = open_tab("/?party=champion")
  mover = each("hurry", "w", "z")
  tab.press(if mover == "hurry" { "f" } else { "w" })

  // An empty room, a landmark, a passage in sight and a player to pick up.
  tab.click(css(each("#room-5-2", "#room-2-0", "#passage-0-2-east", ".player")))
  (mood, as_clicked) = (mood_of(tab), all_stored(tab))
  expect mood != mood_of(other)
  if mover != "hurry" { other.press(mover) }
  wait(10s)
  has_moved_on = all_stored(tab) != as_clicked
  expect mood_of(tab) == if has_moved_on { mood_of(other) } else { mood }
}

test "playing another party in another tab leaves a player in hand" {
  tab = open_tab("/?party=coward")
  tab.click("Lion")
  perform(open_tab("/?party=champion"), "walk")
  expect mood_of(tab) == ("Now to choose a dark room for the lion.", 1)
}

test "walking on stops when the host goes to the guest book" {
  tab = open_tab("/?party=champion")
  tab.press("f")
  tab.click("Guest book")
  wait(10s)
  tab.back()
  expect text_of(tab, "#oil") == "21 steps"
}

// Every shortcut, and the buttons that have none.
fn orders() -> List<Text> {
  commands_for(Party.champion.arrive()).map(it => Text(it.keys))
    + ["Start over", "Watch a solution"]
}

test "whatever the host did last, a visit stays as he left it" {
  order = each(orders())
  tab = open_tab("/")
  tab.click(css("[data-party=champion]"))
  tab.press("w")
  if order.has(' ') { tab.click(order) } else { tab.press(order) }
  as_left = all_stored(tab)
  tab.back()
  is_returning = each(true, false)
  if is_returning { tab.forward() }
  wait(1m)
  expect not as_left.is_empty() and all_stored(tab) == as_left
}

test "a rehearsal plays a solution, and neither touches the real visit nor earns laurels" {
  tab = open_tab("/?party=coward")
  perform(tab, "D1-E1 1:")
  tab.click("Watch a solution")
  expect has_label(tab, "Philon in A2")
  press_all(tab, "w z z f 1")
  perform(tab, "E3-E4")
  wait(20s)
  expect text_of(tab, ".guest li b") == "✓ Setup | ✓ Test | ✓ Witness"
  tab.click("Stop watching")
  expect has_label(tab, "Philon in B2") and has_label(tab, "Wall between D1 and E1")
  expect has_label(tab, "Doorway between E3 and E4")
  tab.click("Guest book")
  expect tab.count(css(".wreath.earned")) == 0
}

test "in the lean season, a rehearsal plays the lean solution" {
  tab = open_lean(:coward)
  tab.click("Watch a solution")
  wait(30s)
  expect text_of(tab, ".guest li b") == "✓ Setup | ✓ Test | ✓ Witness"
  expect text_of(tab, "#oil") == "2 steps" and tab.count(css(".figure")) == 0
  tab.click("Stop watching")
  expect text_of(tab, "#oil") == "20 steps"
}

test "starting over asks first" {
  tab = open_tab("/?party=coward")
  expect tab.is_disabled("Start over")
  perform(tab, "walk")
  tab.click("Start over")
  tab.click("Cancel")
  expect has_label(tab, "Philon in B2")
  tab.click("Start over")
  tab.click("Start again")
  expect has_label(tab, "Philon in A2")
}

test "random clicks never break the page" {
  set_time_limit(120s)
  tab = open_tab("/?party={each("coward", "friends", "legend")}")
  tab.run_random_steps(60)
}

test "random clicks never break a lean visit" {
  set_time_limit(120s)
  open_lean(:legend).run_random_steps(60)
}

test "the largest visit fits a phone, with its buttons in reach" {
  tab = open_tab("/?party=legend")
  tab.resize(390, 800)
  perform(tab, "3: bones@D4 4: host@E4")
  tab.click("Bones")
  expect not tab.overflows_horizontally(css("html"))
  button = tab.bounding_box("Let them walk")
  expect button.y + button.height <= 800.0
}

test "in a small window, the last of the company isn't under the labyrinth" {
  tab = open_tab("/?party=legend")
  tab.resize(1024, 600)
  expect not tab.bounding_box("You").overlaps(tab.bounding_box(css(".board")))
}

test "at any size, no button lies over another or over the labyrinth" {
  set_time_limit(120s)
  tab = open_tab("/?party=legend")

  // The most there is to fit: five players, Send off, and news of several guests.
  perform(tab, "3: bones@D4 4: host@E4 poet@G1 6:")
  tab.click("Poet")
  for width in [320, 768, 1000, 1100, 1366, 1920] {
    for height in [480, 650, 1080] {
      tab.resize(width, height)
      boxes = tab.bounding_boxes(css(".stage button, header button, .board"))
      clashes = boxes.count(box => boxes.count(other => other.overlaps(box)) > 1)
      expect (width, height, boxes.size, clashes) == (width, height, 13, 0)
      sidebar = tab.bounding_box(css("aside"))
      expect not boxes.any(box => box.overlaps(sidebar))
      expect boxes.all(box => box.width >= 24.0 and box.height >= 24.0)
      expect not tab.overflows_horizontally(css("html"))
    }
  }
}

test "at any size, a lean visit's season and spares are clear of everything else" {
  set_time_limit(120s)
  tab = open_lean(:legend)
  perform(tab, "sphinx@G1 A1-B1 1: E1-F1")
  tab.click("Sphinx")
  for width in [320, 390, 768, 1000, 1100, 1366, 1920] {
    for height in [480, 800] {
      tab.resize(width, height)
      boxes = tab.bounding_boxes(
        css(".stage button, header button, .board, #season, .spares div, .gauges, .legend, aside")
      )
      clashes = boxes.count(box => boxes.count(other => other.overlaps(box)) > 1)
      expect (width, height, boxes.size, clashes) == (width, height, 21, 0)
      expect not tab.overflows_horizontally(css("html"))
      (button, stage) = (tab.bounding_box("Put everything back"), tab.bounding_box(css(".stage")))
      expect button.width >= 40.0 and button.height >= 40.0
      expect tab.bounding_boxes(css(".spares div")).all(box => box.x >= stage.x)
    }
  }

  // On a phone, they're in view along with the labyrinth and its buttons.
  tab.resize(390, 800)
  boxes = tab.bounding_boxes(css("#season, .spares div, .tidying button, .buttons"))
  expect boxes.all(box => box.y >= 0.0 and box.y + box.height <= 800.0)
}
