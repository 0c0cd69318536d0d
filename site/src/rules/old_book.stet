// The guest book as earlier versions saved it, all in one text. It's still read, but never written.
import json { Json }
import ./booking { all_bookings }
import ./guest_book { Entry, GuestBook }

// Each entry is under its booking's key.
pub type OldBook { entries: Map<Text, Entry> = Map() }
pub OldBook is Json

pub fn OldBook.new() -> OldBook { OldBook {} }

pub fn OldBook.to_guest_book(self) -> GuestBook {
  var book = GuestBook()
  for booking in all_bookings {
    if @entries.get(booking.key()) is some(entry) { book.set_entry(booking, entry) }
  }

  book
}
