// The screen as a whole: its keys, its question, and its layout.
import test_tabs { BoundingBox, css, open_tab, wait }
import ../helpers { all_stored, has_label, open_lean, perform, press_all }
import ../rules/parties { Party }

with test_tabs

test "a visit can be played with the keyboard alone" {
  tab = open_tab("/?party=coward")
  tab.focus(css("[aria-label='Room A2']"))
  press_all(tab, "left right right right right down down 1 enter down space w")
  expect has_label(tab, "Room C3, the old bones") and has_label(tab, "Wall between C3 and C4")
  expect has_label(tab, "Philon in B2")

  // The cursor runs along a line of passages, and stops at the outer wall.
  press_all(tab, "z right right right")
  expect has_label(tab, "Philon in A2") and tab.is_focused("Doorway between E3 and E4")
  expect tab.count(css(".board [tabindex='0']")) == 1
}

test "every tip is on something that takes the focus" {
  tab = open_tab("/?party={each(Party.all).name}")
  expect tab.count(css("[data-tip]")) > 0
  expect tab.texts(css("[data-tip]:not(button, a[href], [tabindex=\"0\"], .board [tabindex])"))
    == []
}

// Every shortcut, and the buttons that have none.
fn orders() -> List<Text> {
  commands_for(Party.champion.arrive()).map(it => Text(it.keys))
    + ["Start over", "Watch a solution"]
}

test "whatever the host did last, a visit stays as he left it" {
  order = each(orders())
  tab = open_tab("/")
  tab.click(css("[data-party=champion]"))
  tab.press("w")
  if order.has(' ') { tab.click(order) } else { tab.press(order) }
  as_left = all_stored(tab)
  tab.back()
  is_returning = each(true, false)
  if is_returning { tab.forward() }
  wait(1m)
  expect not as_left.is_empty() and all_stored(tab) == as_left
}

test "starting over asks first" {
  tab = open_tab("/?party=coward")
  expect tab.is_disabled("Start over")
  perform(tab, "walk")
  tab.click("Start over")
  tab.click("Cancel")
  expect has_label(tab, "Philon in B2")
  tab.click("Start over")
  tab.click("Start again")
  expect has_label(tab, "Philon in A2")
}

test "random clicks never break the page" {
  set_time_limit(120s)
  tab = open_tab("/?party={each("coward", "friends", "legend")}")
  tab.run_random_steps(60)
}

test "random clicks never break a lean visit" {
  set_time_limit(120s)
  open_lean(:legend).run_random_steps(60)
}

test "the largest visit fits a phone, with its buttons in reach" {
  tab = open_tab("/?party=legend")
  tab.resize(390, 800)
  perform(tab, "3: bones@D4 4: host@E4")
  tab.click("Bones")
  expect not tab.overflows_horizontally(css("html"))
  button = tab.bounding_box("Let them walk")
  expect button.y + button.height <= 800.0
}

test "in a small window, the last of the company isn't under the labyrinth" {
  tab = open_tab("/?party=legend")
  tab.resize(1024, 600)
  expect not tab.bounding_box("You").overlaps(tab.bounding_box(css(".board")))
}

// How many of the boxes lie over another. Each one overlaps itself.
fn count_overlapping(boxes: [BoundingBox]) -> Int {
  boxes.count(box => boxes.count(other => other.overlaps(box)) > 1)
}

test "at any size, no button lies over another or over the labyrinth" {
  set_time_limit(120s)
  tab = open_tab("/?party=legend")

  // The most there is to fit: five players, Send off, and news of several guests.
  perform(tab, "3: bones@D4 4: host@E4 poet@G1 6:")
  tab.click("Poet")
  for width in [320, 768, 1000, 1100, 1366, 1920] {
    for height in [480, 650, 1080] {
      tab.resize(width, height)
      boxes = tab.bounding_boxes(css(".stage button, header button, .board"))
      expect (width, height, boxes.size, count_overlapping(boxes)) == (width, height, 13, 0)
      sidebar = tab.bounding_box(css("aside"))
      expect not boxes.any(box => box.overlaps(sidebar))
      expect boxes.all(box => box.width >= 24.0 and box.height >= 24.0)
      expect not tab.overflows_horizontally(css("html"))
    }
  }
}

test "at any size, a lean visit's season and spares are clear of everything else" {
  set_time_limit(120s)
  tab = open_lean(:legend)
  perform(tab, "sphinx@G1 A1-B1 1: E1-F1")
  tab.click("Sphinx")
  for width in [320, 390, 768, 1000, 1100, 1366, 1920] {
    for height in [480, 800] {
      tab.resize(width, height)
      boxes = tab.bounding_boxes(
        css(".stage button, header button, .board, #season, .spares div, .gauges, .legend, aside")
      )
      expect (width, height, boxes.size, count_overlapping(boxes)) == (width, height, 21, 0)
      expect not tab.overflows_horizontally(css("html"))
      (button, stage) = (tab.bounding_box("Put everything back"), tab.bounding_box(css(".stage")))
      expect button.width >= 40.0 and button.height >= 40.0
      expect tab.bounding_boxes(css(".spares div")).all(box => box.x >= stage.x)
    }
  }

  // On a phone, they're in view along with the labyrinth and its buttons.
  tab.resize(390, 800)
  boxes = tab.bounding_boxes(css("#season, .spares div, .tidying button, .buttons"))
  expect boxes.all(box => box.y >= 0.0 and box.y + box.height <= 800.0)
}
