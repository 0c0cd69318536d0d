// Helpers for tests that open the page. Those for the rules are in rules/staging.tests, and those
// for the words in words/reading.tests.
import json
import test_tabs { BrowserTab, css, open_tab, role }
import ./rules/booking { Booking }
import ./rules/encounters { Encounter }
import ./rules/guest_book { GuestBook }
import ./rules/parties { Party }
import ./rules/schedule
import ./rules/score { model_answer }
import ./rules/visit { Move }

// Today each visit has its own key, where earlier versions saved the whole book as one text.
pub type SaveForm = own_keys | one_text

// Saves each of these visits as won, as another tab would.
pub fn save_wins(tab: BrowserTab, wins: [Booking], form: SaveForm = :own_keys) {
  var book = GuestBook()
  for booking in wins {
    for move in model_answer(booking.party, season: booking.season) { book.play(booking, move) }
  }

  entries = Map.of(wins, it => (it.key(), book.entry(it)))
  match form {
    :own_keys => for key, entry in entries {
      tab.store(:local, "guest-book/{key}", json.encode(entry))
    }
    :one_text => tab.store(:local, "guest-book", `{"entries":` + json.encode(entries) + "}")
  }
}

// All that the browser has stored, by key.
pub fn all_stored(tab: BrowserTab) -> Map<Text, Text?> {
  Map.of(tab.stored_keys(:local), key => (key, tab.stored(:local, key)))
}

// A party's lean visit, in a browser where only its ordinary visit has been won.
pub fn open_lean(party: Party) -> BrowserTab {
  tab = open_tab("/")
  save_wins(tab, [Booking { party, season: :ordinary }])
  tab.visit("/?party={party.name}&season=lean")
  tab
}

pub fn click_room(tab: BrowserTab, name: Str) { tab.click(css("[aria-label^='Room {name}']")) }

// Makes the moves of a schedule by clicking. Its numbers count from where it starts, so tests only
// use them from the start of a visit, and go on from there with "walk".
pub fn perform(tab: BrowserTab, moves: Str) {
  for move in schedule.read(moves) { click_move(tab, move) }
}

pub fn click_move(tab: BrowserTab, move: Move) {
  match move {
    :walk => tab.click("Let them walk")
    :put_everything_back => tab.click("Put everything back")
    :change(:shift(passage)) =>
      tab.click(css("[aria-label$='between {passage.room.name()} and {passage.beyond().name()}']"))
    :change(:place(player, room)) => {
      click_player(tab, player)
      click_room(tab, room.name())
    }
    :change(:send_off(player)) => {
      click_player(tab, player)
      tab.click("Send off")
    }
  }
}

fn click_player(tab: BrowserTab, player: Encounter) {
  tab.click(css(".player[aria-label='{player.title}']"))
}

pub fn walk_to_the_end(tab: BrowserTab) {
  while tab.is_visible("Let them walk") { click_move(tab, :walk) }
}

pub fn text_of(tab: BrowserTab, selector: Str) -> Text { tab.texts(css(selector)).join(" | ") }

pub fn has_label(tab: BrowserTab, label: Str) -> Bool {
  tab.count(css("[aria-label='{label}']")) == 1
}

pub fn press_all(tab: BrowserTab, keys: Str) {
  for key in keys.words() { tab.press(key) }
}

// Whether the screen says that progress isn't saved.
pub fn warns_of_unsaved(tab: BrowserTab) -> Bool {
  tab.texts(role(:alert)).any(it => it.contains("saved"))
}
