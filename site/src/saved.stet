// The guest book, as it's kept in this browser. Nothing stops two tabs from writing at once, so
// each visit has a key of its own, and a tab only writes the visits that it has changed.
import json
import storage
import ./rules/booking { Booking, all_bookings }
import ./rules/guest_book { Entry, GuestBook }
import ./rules/old_book { OldBook }
import ./rules/visit { Move, Refusal }

const prefix = "guest-book/"

// What an earlier version saved stands in for each visit, until that has its own key.
live old_book = storage.slot("guest-book", OldBook(), on.outside_change: catch_up())
live other_tabs = storage.watch(prefix, on.outside_change: catch_up())

// What the storage held when this tab last looked, and the same with what it has yet to save.
var stored = read_book()
pub var book = @stored

live unsaved = all_bookings.filter(it => @book.entry(it) != @stored.entry(it))

pub live has_unsaved_progress = not @unsaved.is_empty()

fn read_book() -> GuestBook {
  var found = @old_book.value.to_guest_book()
  for booking in all_bookings {
    text = Storage.get(:local, prefix + booking.key()) else continue
    found.set_entry(booking, json.try_decode<Entry>(text) else Entry {})
  }

  found
}

// Takes in whatever other tabs have saved since this one last looked.
fn catch_up() {
  newest = read_book()
  was_unsaved = @has_unsaved_progress
  for booking in all_bookings {
    // Someone who clears the storage to make room doesn't mean to lose what this tab still has.
    if was_unsaved and not newest.has_entry(booking) { continue }
    @book.merge(booking, @stored.entry(booking), newest.entry(booking))
  }

  @stored = newest
}

fn save() {
  for booking in copy @unsaved {
    entry = @book.entry(booking)
    if Storage.set(:local, prefix + booking.key(), json.encode(entry)) {
      @stored.set_entry(booking, entry)
    }
  }
}

// Returns the reason if the rules refuse the move.
pub fn play(booking: Booking, move: Move) -> Refusal? {
  catch_up()
  @book.play(booking, move) catch refusal { return refusal }
  save()
  none
}

pub fn undo(booking: Booking) {
  catch_up()
  @book.undo(booking)
  save()
}

pub fn start_over(booking: Booking) {
  catch_up()
  @book.start_over(booking)
  save()
}
