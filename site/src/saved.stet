// The guest book, as it's kept in this browser. Nothing stops two tabs from writing at once, so
// each visit has a key of its own, and a tab only writes the visits that it has changed.
import json
import storage
import ./rules/guest_book { Entry, GuestBook, key_for }
import ./rules/parties { Party }
import ./rules/seasons { Season }
import ./rules/visit { Move, Refusal }

const prefix = "guest-book/"
const visits = Party.all.flat_map(party => Season.all.map(season => (party, season)))

// Earlier versions saved the whole book as one text. That's never written now, and stands in for
// each visit until it has its own key.
live old_book = storage.slot("guest-book", GuestBook(), on.outside_change: catch_up())
live other_tabs = storage.watch(prefix, on.outside_change: catch_up())

// What the storage held when this tab last looked, and the same with what it has yet to save.
var stored = read_book()
pub var book = @stored

live unsaved =
  visits.filter(((party, season)) => @book.entry(party, season) != @stored.entry(party, season))

pub live has_unsaved_progress = not @unsaved.is_empty()

fn read_book() -> GuestBook {
  var found = @old_book.value
  for (party, season) in visits {
    text = Storage.get(:local, prefix + key_for(party, season)) else continue
    found.set_entry(party, season, json.try_decode<Entry>(text) else Entry {})
  }

  found
}

fn catch_up() {
  newest = read_book()
  was_unsaved = @has_unsaved_progress
  for (party, season) in visits {
    // Someone who clears the storage to make room doesn't mean to lose what this tab still has.
    if was_unsaved and not newest.has_entry(party, season) { continue }
    @book.catch_up(party, season, @stored, newest)
  }

  @stored = newest
}

fn save() {
  for (party, season) in copy @unsaved {
    entry = @book.entry(party, season)
    if Storage.set(:local, prefix + key_for(party, season), json.encode(entry)) {
      @stored.set_entry(party, season, entry)
    }
  }
}

// Returns the reason if the rules refuse the move.
pub fn play(party: Party, season: Season, move: Move) -> Refusal? {
  catch_up()
  @book.play(party, season, move) catch refusal { return refusal }
  save()
  none
}

pub fn undo(party: Party, season: Season) {
  catch_up()
  @book.undo(party, season)
  save()
}

pub fn start_over(party: Party, season: Season) {
  catch_up()
  @book.start_over(party, season)
  save()
}
