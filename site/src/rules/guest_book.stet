// For each booking, the visit that's under way and the best one so far. saved.stet keeps each entry
// in the browser, under a key of its own.
import json { Json }
import ./booking { Booking, all_bookings }
import ./notation
import ./score { Score }
import ./seasons { Season }
import ./visit { Move, Visit }

// Both are lists of moves, as notation.stet writes them.
pub data Entry { current: Text = "", best: Text = "" }
pub Entry is Json { is_saved = true }

// Only `has_entry`, `entry` and `set_entry` go to the entries themselves.
pub type GuestBook { entries: Map<Booking, Entry> = Map() }

// Whether every entry is as it was `earlier`, but for this booking's.
spec fn GuestBook.keeps_others(self, earlier: GuestBook, booking: Booking) -> Bool {
  every other: Booking {
    other == booking or @entries.get(other) == earlier.entries.get(other)
  }
}

pub fn GuestBook.new() -> GuestBook { GuestBook {} }

pub fn GuestBook.has_entry(self, booking: Booking) -> Bool { @entries.has(booking) }

pub fn GuestBook.entry(self, booking: Booking) -> Entry { @entries.get(booking) else Entry {} }

pub fn GuestBook.set_entry(edit self, booking: Booking, entry: Entry) {
  claim @keeps_others(old self, booking) and @entry(booking) == entry

  @entries[booking] = entry
}

pub fn GuestBook.moves(self, booking: Booking) -> List<Move> {
  notation.read(@entry(booking).current)
}

pub fn GuestBook.visit(self, booking: Booking) -> Visit { booking.arrive().after(@moves(booking)) }

// The best finished visit, if there has been one.
pub fn GuestBook.best(self, booking: Booking) -> Score? { @entry(booking).best_score(booking) }

fn Entry.best_score(self, booking: Booking) -> Score? {
  if @best.is_empty() { return none }
  Score.of(booking.arrive().after(notation.read(@best)))
}

fn Entry.is_beaten_by(self, score: Score, booking: Booking) -> Bool {
  @best_score(booking).map(best => score.beats(best)) else true
}

fn GuestBook.has_laurel(self, booking: Booking) -> Bool {
  @best(booking) is some(score) and score.laurels > 0
}

pub fn GuestBook.is_open(self, booking: Booking) -> Bool {
  booking.season == :ordinary or @has_laurel(Booking { ..booking, season: :ordinary })
}

// The first of this season's bookings that has no laurel.
pub fn GuestBook.first_waiting(self, season: Season) -> Booking? {
  all_bookings.first_where(it => it.season == season and not @has_laurel(it))
}

// Fails with the rules' refusal, and then writes nothing.
pub fn GuestBook.play(edit self, booking: Booking, move: Move) {
  claim @keeps_others(old self, booking)
  claim if fails { identical(self, old self) }

  var visit = @visit(booking), entry = @entry(booking)
  visit.play(move)
  entry.current = notation.write(@moves(booking) + [move])
  if visit.is_over() and entry.is_beaten_by(Score.of(visit), booking) { entry.best = entry.current }
  @set_entry(booking, entry)
}

pub fn GuestBook.undo(edit self, booking: Booking) {
  claim @keeps_others(old self, booking)

  var moves = @moves(booking)
  moves.pop()
  @set_entry(booking, Entry { ..@entry(booking), current: notation.write(moves) })
}

pub fn GuestBook.start_over(edit self, booking: Booking) {
  claim @keeps_others(old self, booking)

  @set_entry(booking, Entry { ..@entry(booking), current: "" })
}

// Takes in what another tab has saved of a visit, which is how `saved_now` differs from
// `saved_then`, when this tab last looked. If this book has unsaved moves there too, the other
// tab's win, and the better of the best visits is kept.
pub fn GuestBook.merge(edit self, booking: Booking, saved_then: Entry, saved_now: Entry) {
  claim @keeps_others(old self, booking)

  // A visit that this tab hasn't changed is left with nothing to write back over the other's.
  claim if old @entry(booking) == saved_then { @entry(booking) == saved_now }
  claim if saved_now.current != saved_then.current { @entry(booking).current == saved_now.current }

  // Nothing that's unsaved is lost, unless the other tab has changed that very visit.
  claim if saved_now == saved_then { @entry(booking) == old @entry(booking) }

  if saved_now == saved_then { return }
  mine = @entry(booking)
  var merged = saved_now
  if saved_now.current == saved_then.current { merged.current = mine.current }
  if mine.best != saved_then.best
      and mine.best_score(booking) is some(score)
      and saved_now.is_beaten_by(score, booking) {
    merged.best = mine.best
  }

  @set_entry(booking, merged)
}
