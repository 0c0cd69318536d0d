// All that's saved: for each party in each season, the visit that's under way and the best one so
// far.
import json { Json }
import ./notation
import ./parties { Party }
import ./score { Score }
import ./seasons { Season }
import ./visit { Move, Visit }

// Both are lists of moves, as notation.stet writes them.
pub data Entry { current: Text = "", best: Text = "" }
pub Entry is Json { is_saved = true }

pub type GuestBook { entries: Map<Text, Entry> = Map() }
pub GuestBook is Json

// An ordinary visit is kept under the party's name alone, as it was before there were seasons.
pub fn key_for(party: Party, season: Season) -> Text {
  if season == :lean { "{party.name}/lean" } else { party.name }
}

// Whether every entry is as it was `earlier`, but for this party's in this season.
spec fn GuestBook.keeps_others(self, earlier: GuestBook, party: Party, season: Season) -> Bool {
  every other: Party {
    every its_season: Season {
      key = key_for(other, its_season)
      (other == party and its_season == season) or @entries.get(key) == earlier.entries.get(key)
    }
  }
}

pub fn GuestBook.new() -> GuestBook { GuestBook {} }

pub fn GuestBook.has_entry(self, party: Party, season: Season) -> Bool {
  @entries.has(key_for(party, season))
}

pub fn GuestBook.entry(self, party: Party, season: Season) -> Entry {
  @entries.get(key_for(party, season)) else Entry {}
}

pub fn GuestBook.set_entry(edit self, party: Party, season: Season, entry: Entry) {
  claim @keeps_others(old self, party, season) and @entry(party, season) == entry

  @entries[key_for(party, season)] = entry
}

pub fn GuestBook.moves(self, party: Party, season: Season) -> List<Move> {
  notation.read(@entries.get(key_for(party, season))?.current else "")
}

pub fn GuestBook.visit(self, party: Party, season: Season) -> Visit {
  party.arrive(season: season).after(@moves(party, season))
}

// The best finished visit, if there has been one.
pub fn GuestBook.best(self, party: Party, season: Season) -> Score? {
  entry = try @entries.get(key_for(party, season))
  if entry.best.is_empty() { return none }
  Score.of(party.arrive(season: season).after(notation.read(entry.best)))
}

fn GuestBook.has_laurel(self, party: Party, season: Season) -> Bool {
  @best(party, season) is some(score) and score.laurels > 0
}

pub fn GuestBook.is_open(self, party: Party, season: Season) -> Bool {
  season == :ordinary or @has_laurel(party, :ordinary)
}

// The first party that has no laurel in this season.
pub fn GuestBook.first_waiting(self, season: Season) -> Party? {
  Party.all.first_where(party => not @has_laurel(party, season))
}

// Fails with the rules' refusal, and then writes nothing.
pub fn GuestBook.play(edit self, party: Party, season: Season, move: Move) {
  claim @keeps_others(old self, party, season)
  claim if fails { identical(self, old self) }

  var visit = @visit(party, season)
  visit.play(move)
  written = notation.write(@moves(party, season) + [move])
  is_best =
    visit.is_over() and (@best(party, season).map(best => Score.of(visit).beats(best)) else true)
  edit entry = @entries.get_or_insert(key_for(party, season), Entry {})
  if is_best { entry.best = written }
  entry.current = written
}

pub fn GuestBook.undo(edit self, party: Party, season: Season) {
  claim @keeps_others(old self, party, season)

  var moves = @moves(party, season)
  moves.pop()
  @entries.get_or_insert(key_for(party, season), Entry {}).current = notation.write(moves)
}

pub fn GuestBook.start_over(edit self, party: Party, season: Season) {
  claim @keeps_others(old self, party, season)

  @entries.get_or_insert(key_for(party, season), Entry {}).current = ""
}

// Takes in what another tab has saved of a visit, which is how `newest` differs from `known`. If
// this book has unsaved moves there too, the other tab's win, and the better of the best visits is
// kept.
pub fn GuestBook.catch_up(
  edit self,
  party: Party,
  season: Season,
  known: GuestBook,
  newest: GuestBook,
) {
  spec before = (old self).entry(party, season)
  spec saved_then = known.entry(party, season)
  spec saved_now = newest.entry(party, season)
  claim @keeps_others(old self, party, season)

  // A visit that this tab hasn't changed is left with nothing to write back over the other's.
  claim if before == saved_then { @entry(party, season) == saved_now }
  claim if saved_now.current != saved_then.current {
    @entry(party, season).current == saved_now.current
  }

  // Nothing that's unsaved is lost, unless the other tab has changed that very visit.
  claim if saved_now == saved_then { @entry(party, season) == before }

  (mine, earlier) = (@entry(party, season), known.entry(party, season))
  var entry = newest.entry(party, season)
  if entry == earlier { return }
  if entry.current == earlier.current { entry.current = mine.current }
  if mine.best != earlier.best
      and @best(party, season) is some(score)
      and (newest.best(party, season).map(it => score.beats(it)) else true) {
    entry.best = mine.best
  }

  @set_entry(party, season, entry)
}
