// All that's saved: for each party in each season, the visit that's under way and the best one so
// far.
import json { Json }
import ./booking { Booking, all_bookings }
import ./notation
import ./score { Score }
import ./seasons { Season }
import ./visit { Move, Visit }

// Both are lists of moves, as notation.stet writes them.
pub data Entry { current: Text = "", best: Text = "" }
pub Entry is Json { is_saved = true }

pub type GuestBook { entries: Map<Text, Entry> = Map() }
pub GuestBook is Json

// Whether every entry is as it was `earlier`, but for this booking's.
spec fn GuestBook.keeps_others(self, earlier: GuestBook, booking: Booking) -> Bool {
  every other: Booking {
    other == booking or @entries.get(other.key()) == earlier.entries.get(other.key())
  }
}

pub fn GuestBook.new() -> GuestBook { GuestBook {} }

pub fn GuestBook.has_entry(self, booking: Booking) -> Bool { @entries.has(booking.key()) }

pub fn GuestBook.entry(self, booking: Booking) -> Entry {
  @entries.get(booking.key()) else Entry {}
}

pub fn GuestBook.set_entry(edit self, booking: Booking, entry: Entry) {
  claim @keeps_others(old self, booking) and @entry(booking) == entry

  @entries[booking.key()] = entry
}

pub fn GuestBook.moves(self, booking: Booking) -> List<Move> {
  notation.read(@entries.get(booking.key())?.current else "")
}

pub fn GuestBook.visit(self, booking: Booking) -> Visit { booking.arrive().after(@moves(booking)) }

// The best finished visit, if there has been one.
pub fn GuestBook.best(self, booking: Booking) -> Score? {
  entry = try @entries.get(booking.key())
  if entry.best.is_empty() { return none }
  Score.of(booking.arrive().after(notation.read(entry.best)))
}

fn GuestBook.has_laurel(self, booking: Booking) -> Bool {
  @best(booking) is some(score) and score.laurels > 0
}

pub fn GuestBook.is_open(self, booking: Booking) -> Bool {
  booking.season == :ordinary or @has_laurel(Booking { ..booking, season: :ordinary })
}

// The first of this season's bookings that has no laurel.
pub fn GuestBook.first_waiting(self, season: Season) -> Booking? {
  all_bookings.first_where(it => it.season == season and not @has_laurel(it))
}

// Fails with the rules' refusal, and then writes nothing.
pub fn GuestBook.play(edit self, booking: Booking, move: Move) {
  claim @keeps_others(old self, booking)
  claim if fails { identical(self, old self) }

  var visit = @visit(booking)
  visit.play(move)
  written = notation.write(@moves(booking) + [move])
  is_best = visit.is_over() and (@best(booking).map(best => Score.of(visit).beats(best)) else true)
  edit entry = @entries.get_or_insert(booking.key(), Entry {})
  if is_best { entry.best = written }
  entry.current = written
}

pub fn GuestBook.undo(edit self, booking: Booking) {
  claim @keeps_others(old self, booking)

  var moves = @moves(booking)
  moves.pop()
  @entries.get_or_insert(booking.key(), Entry {}).current = notation.write(moves)
}

pub fn GuestBook.start_over(edit self, booking: Booking) {
  claim @keeps_others(old self, booking)

  @entries.get_or_insert(booking.key(), Entry {}).current = ""
}

// Takes in what another tab has saved of a visit, which is how `newest` differs from `known`. If
// this book has unsaved moves there too, the other tab's win, and the better of the best visits is
// kept.
pub fn GuestBook.catch_up(edit self, booking: Booking, known: GuestBook, newest: GuestBook) {
  spec before = (old self).entry(booking)
  spec saved_then = known.entry(booking)
  spec saved_now = newest.entry(booking)
  claim @keeps_others(old self, booking)

  // A visit that this tab hasn't changed is left with nothing to write back over the other's.
  claim if before == saved_then { @entry(booking) == saved_now }
  claim if saved_now.current != saved_then.current { @entry(booking).current == saved_now.current }

  // Nothing that's unsaved is lost, unless the other tab has changed that very visit.
  claim if saved_now == saved_then { @entry(booking) == before }

  (mine, earlier) = (@entry(booking), known.entry(booking))
  var entry = newest.entry(booking)
  if entry == earlier { return }
  if entry.current == earlier.current { entry.current = mine.current }
  if mine.best != earlier.best
      and @best(booking) is some(score)
      and (newest.best(booking).map(it => score.beats(it)) else true) {
    entry.best = mine.best
  }

  @set_entry(booking, entry)
}
