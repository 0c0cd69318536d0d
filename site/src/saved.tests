// Saving: across reloads and tabs, when the storage is full, and from earlier versions.
import test_tabs { BrowserTab, css, open_blank_tab, open_tab, role, wait }
import ./helpers {
  SaveForm, all_stored, has_label, open_lean, perform, save_wins, text_of, walk_to_the_end,
  warns_of_unsaved,
}
import ./rules/notation
import ./rules/parties { Party }
import ./rules/schedule
import ./rules/score { model_answer }
import ./rules/seasons { Season }

with test_tabs

test "a visit outlasts a reload, shows in another tab, and can be undone to the start" {
  tab = open_tab("/?party=coward")
  other = open_tab("/?party=coward")
  perform(tab, "C3-C4 1:")
  tab.reload()
  expect has_label(tab, "Philon in B2") and has_label(other, "Philon in B2")
  tab.click("Undo")
  expect has_label(tab, "Philon in A2") and has_label(tab, "Wall between C3 and C4")
  other.click("Undo")
  expect has_label(tab, "Doorway between C3 and C4") and tab.is_disabled("Undo")
}

test "two tabs can play a party's two seasons in turn" {
  lean = open_lean(:coward)
  ordinary = open_tab("/?party=coward")
  for _ in 0..2 {
    perform(lean, "walk")
    ordinary.click("Undo")
  }

  lean.reload()
  expect (text_of(lean, "#oil"), text_of(ordinary, "#oil")) == ("18 steps", "10 steps")
  lean.click("Start over")
  lean.click("Start again")
  expect (text_of(lean, "#oil"), text_of(ordinary, "#oil")) == ("20 steps", "10 steps")
}

// Clicks the middle of the target, and then clicks again without moving the pointer.
fn click_twice(tab: BrowserTab, target: Str) {
  tab.hover(target)
  for _ in 0..2 {
    tab.pointer_down()
    tab.pointer_up()
  }
}

test "with storage full the game goes on, each screen warns, and the next save keeps it all" {
  tab = open_tab("/?party=coward")
  tab.resize(each(1280, 390), 800)
  expect not warns_of_unsaved(tab)
  tab.set_storage_full(true)
  click_twice(tab, "Let them walk")
  expect text_of(tab, "#oil") == "14 steps"
    and has_label(tab, "Philon in C2")
    and warns_of_unsaved(tab)
  warning = tab.bounding_box(role(:alert))
  expect not tab.bounding_boxes(css("button, a, .board")).any(it => it.overlaps(warning))

  tab.click("Undo")
  perform(tab, "bones@C3 walk lion@B3 walk poet@A4")
  walk_to_the_end(tab)
  expect text_of(tab, "#oil") == "8 steps"
  tab.click("Read the letters")
  expect warns_of_unsaved(tab)
  tab.click("Guest book")
  expect warns_of_unsaved(tab)
  tab.click(css("[data-party=champion]"))
  expect warns_of_unsaved(tab)
  tab.set_storage_full(false)
  perform(tab, "walk")
  expect not warns_of_unsaved(tab)

  tab.reload()
  expect text_of(tab, "#oil") == "21 steps"
  tab.click("Guest book")
  expect tab.count(css("[data-party=coward] .earned")) == 3 and not warns_of_unsaved(tab)
}

test "whatever couldn't be saved, the warning lasts until a save works" {
  tab = open_tab("/?party=coward")
  perform(tab, "2:")
  tab.set_storage_full(true)
  match each("walk", "D1-E1", "lion@E1", "Undo", "Start over") {
    "Undo" => tab.click("Undo")
    "Start over" => {
      tab.click("Start over")
      tab.click("Start again")
    }
    move => perform(tab, move)
  }

  screen = text_of(tab, ".stage dd, .tray")
  tab.set_storage_full(false)

  // None of these is a move: the last is refused, as it's in sight.
  tab.press("escape")
  wait(10m)
  tab.click("Guest book")
  tab.click(css("[data-party=champion]"))
  perform(tab, "A3-B3")
  expect warns_of_unsaved(tab)

  perform(tab, "walk")
  expect not warns_of_unsaved(tab)
  tab.visit("/?party=coward")
  expect text_of(tab, ".stage dd, .tray") == screen
}

// Each of two tabs is given a browser of its own, so that it can't hear of the other's moves. The
// storage that they'd really share then gets the first one's writes, and the second's after them.
fn at_once(first: BrowserTab, second: BrowserTab, steps: fn()) {
  before = all_stored(first)
  expect all_stored(second) == before
  steps()
  for written in [all_stored(first), all_stored(second)] {
    for key, text in written {
      if before.get(key) == some(text) { continue }
      for tab in [first, second] { tab.store(:local, key, text) }
    }
  }
}

fn address_of(booking: Booking) -> Text {
  "/?party={booking.party.name}&season={booking.season.name}"
}

fn open_apart(browser: Str, old_save: Str, address: Str) -> BrowserTab {
  tab = open_blank_tab(browser: browser)
  tab.store(:local, "guest-book", old_save)
  tab.visit(address)
  tab
}

// Ordinary and lean VI, from a guest book that was saved as one text. It has ordinary VI won and
// started over.
fn open_both_seasons() -> (BrowserTab, BrowserTab) {
  won = notation.write(
    schedule.read("3: bones@D4 4: host@E4 5: lamb@F3 6: sphinx@F1 7: poet@F2 20:")
  )
  old_save = `{"entries":{"legend":{"current":"","best":"` + won + `"}}}`
  (
    open_apart("first", old_save, "/?party=legend"),
    open_apart("second", old_save, "/?party=legend&season=lean"),
  )
}

test "a step in one season and a shift in the other, at the same moment, are both kept" {
  (ordinary, lean) = open_both_seasons()
  at_once(ordinary, lean, () => {
    perform(ordinary, "walk")
    perform(lean, "E1-F1")
  })

  for tab in [ordinary, lean] { tab.reload() }
  expect text_of(ordinary, "#oil") == "{32 - 1} steps"
  expect text_of(lean, ".spares dd, #oil") == "free | E1-F1 | free | 36 steps"
  ordinary.click("Guest book")
  expect ordinary.count(css("[data-party=legend] .earned")) == 3
}

test "walking on in both seasons at once takes eight steps in each" {
  (ordinary, lean) = open_both_seasons()
  at_once(ordinary, lean, () => for tab in [ordinary, lean] { tab.press("f") })
  for _ in 0..10 { at_once(ordinary, lean, () => wait(400ms)) }
  for tab in [ordinary, lean] { tab.reload() }
  expect text_of(ordinary, "#oil") == "{32 - 8} steps" and text_of(lean, "#oil") == "{36 - 8} steps"
}

// A guest book that was saved as one text, with each visit a step short of a win. The ordinary ones
// have been won before.
fn nearly_won() -> Text {
  var entries = List<Text>()
  for party in Party.all {
    for (season, suffix) in [(Season.ordinary, ""), (:lean, "/lean")] {
      moves = model_answer(party, season: season)
      best = notation.write(if season == :ordinary { moves } else { [] })
      current = notation.write(moves[..moves.size - 1])
      entries.push(
        `"` + "{party.name}{suffix}" + `":{"current":"` + current + `","best":"` + best + `"}`
      )
    }
  }

  `{"entries":{` + entries.join(",") + "}}"
}

test "whatever two tabs do at once in different visits, each keeps its moves and its laurels" {
  set_time_limit(120s)
  one = each(0..12)
  other = (one + each(1, 2)) % 12
  tabs = [("first", one), ("second", other)].map(
    ((browser, at)) => open_apart(browser, nearly_won(), address_of(all_bookings[at]))
  )

  // Each kind of move meets each other kind, in some of the pairs.
  buttons =
    [one + other, one / 2 + other].map(it => ["Let them walk", "Undo", "Start over"][it % 3])
  var screens = List<Text>()
  at_once(
    tabs[0],
    tabs[1],
    () => for i, tab in tabs {
      tab.click(buttons[i])
      if buttons[i] == "Start over" { tab.click("Start again") }
      screens.push(text_of(tab, ".stage"))
    },
  )

  expect tabs.map(tab => text_of(tab, ".stage")) == screens
  for tab in tabs { tab.reload() }
  expect tabs.map(tab => text_of(tab, ".stage")) == screens
  lean_wins = [(one, buttons[0]), (other, buttons[1])].count(
    ((at, button)) => all_bookings[at].season == :lean and button == "Let them walk"
  )
  tabs[0].click("Guest book")
  expect tabs[0].count(css(".earned")) == 6 * 3 + lean_wins * 4
}

const win_in_one = "1: bones@C3 2: lion@B3 3: poet@A4 8:"

// The oil that's left in ordinary I, II and III after a reload, and all the laurels in the book.
fn reloaded(tab: BrowserTab) -> (List<Text>, Int) {
  oil = ["coward", "champion", "friends"].map(party => {
    tab.visit("/?party={party}")
    text_of(tab, "#oil")
  })

  tab.click("Guest book")
  (oil, tab.count(css(".earned")))
}

test "saving what was unsaved erases nothing that another tab has saved since, and keeps a win" {
  tab = open_tab("/?party=coward")
  tab.set_storage_full(true)
  perform(tab, win_in_one)
  tab.click("Guest book")
  tab.click(css("[data-party=champion]"))
  tab.set_storage_full(false)

  (party, expected) = each(
    ("coward", ["15 steps", "21 steps", "24 steps"]),
    ("friends", ["8 steps", "21 steps", "23 steps"]),
  )
  other = open_tab("/?party={party}", browser: "other")
  perform(other, "walk")
  is_heard = each(true, false)
  for key, text in all_stored(other) { tab.store(:local, key, text, is_heard: is_heard) }
  expect warns_of_unsaved(tab)
  perform(tab, "walk")
  expect not warns_of_unsaved(tab) and reloaded(tab) == (expected.map(it => Text(it)), 3)
}

test "a move follows on from another tab's, even one that this tab didn't hear of" {
  tab = open_tab("/?party=coward")
  other = open_tab("/?party=coward", browser: "other")
  perform(other, win_in_one)
  for key, text in all_stored(other) { tab.store(:local, key, text, is_heard: false) }
  tab.press("z")
  expect reloaded(tab) == (["9 steps", "22 steps", "24 steps"], 3)
}

test "clearing the storage empties the guest book, unless it's to make room for what's unsaved" {
  tab = open_tab("/?party=coward")
  save_wins(tab, [Booking { party: :friends, season: :ordinary }], form: each(SaveForm.all))
  perform(tab, win_in_one)
  tab.visit("/?party=champion")
  is_full = each(true, false)
  tab.set_storage_full(is_full)
  perform(tab, "walk")
  tab.set_storage_full(false)
  for key in tab.stored_keys(:local) { tab.store(:local, key, none) }
  perform(tab, "walk")
  expect reloaded(tab)
    == if is_full {
      (["8 steps", "20 steps", "7 steps"], 6)
    } else {
      (["16 steps", "21 steps", "24 steps"], 0)
    }
}

test "no two visits are saved under the same key" {
  tab = open_apart("first", nearly_won(), "/")
  var written = Set<Text>()
  for booking in all_bookings {
    tab.visit(address_of(booking))
    before = all_stored(tab)
    tab.click("Undo")
    keys = all_stored(tab).keys().filter(it => before.get(it) != some(tab.stored(:local, it)))
    expect keys.size == 1 and not written.has(keys[0])
    written.add(keys[0])
  }
}

test "a visit is saved under its own key, and an earlier version's book is left as it is" {
  tab = open_apart("first", nearly_won(), "/?party=coward&season=lean")
  tab.click("Start over")
  tab.click("Start again")
  perform(tab, "D1-E1 1:")
  expect tab.stored_keys(:local) == ["guest-book", "guest-book/coward/lean"]
  expect tab.stored(:local, "guest-book") == nearly_won()
  expect tab.stored(:local, "guest-book/coward/lean") == `{"current":"D1-E1 walk","best":""}`
}

test "a visit whose save is damaged is empty, and the others are as they were" {
  tab = open_tab("/?party=coward")
  perform(tab, win_in_one)
  tab.store(:local, "guest-book/champion", `{"current":"walk wa`)
  expect reloaded(tab) == (["8 steps", "22 steps", "24 steps"], 3)
}

test "a damaged save hides the earlier version's save of that visit, and of no other" {
  won = notation.write(schedule.read(win_in_one))
  old_save = `{"entries":{"coward":{"current":"`
    + won
    + `","best":"`
    + won
    + `"},`
    + `"coward/lean":{"current":"walk C3-C4 bones@C1 back","best":""}}}`
  tab = open_apart("first", old_save, "/")
  expect tab.count(css(".wreath.earned")) == 3
  tab.store(:local, "guest-book/coward", `{"current":"walk bones@C3 wa`)
  tab.reload()
  expect (tab.count(css(".wreath.earned")), tab.count(css(".shut[data-lean=coward]"))) == (0, 1)
  tab.click("Receive your first guest")
  expect text_of(tab, "#oil") == "16 steps"

  perform(tab, win_in_one)
  tab.click("Guest book")
  tab.click(css("[data-lean=coward]"))
  gauges = ".spares dd, #labours, #oil"
  expect text_of(tab, gauges) == "free | free | free | 2 left | 19 steps"
  tab.click("Undo")
  expect text_of(tab, gauges) == "Bones in C1 | C3-C4 | free | 0 left | 19 steps"
}
