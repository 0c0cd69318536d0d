// All that's saved: for each party, the visit that's under way and the best one so far.
import json { Json }
import ./notation
import ./parties { Party }
import ./score { Score }
import ./visit { Move, Visit }

// Both are lists of moves, as notation.stet writes them.
data Entry { current: Text = "", best: Text = "" }

pub type GuestBook { entries: Map<Text, Entry> = Map() }
pub GuestBook is Json

pub fn GuestBook.new() -> GuestBook { GuestBook {} }

pub fn GuestBook.moves(self, party: Party) -> List<Move> {
  notation.read(@entries.get(party.name)?.current else "")
}

pub fn GuestBook.visit(self, party: Party) -> Visit { party.arrive().after(@moves(party)) }

// The best finished visit, if there has been one.
pub fn GuestBook.best(self, party: Party) -> Score? {
  entry = try @entries.get(party.name)
  if entry.best.is_empty() { return none }
  Score.of(party.arrive().after(notation.read(entry.best)))
}

// Fails with the rules' refusal, and then writes nothing.
pub fn GuestBook.play(edit self, party: Party, move: Move) {
  var visit = @visit(party)
  visit.play(move)
  written = notation.write(@moves(party) + [move])
  is_best = visit.is_over() and (@best(party).map(best => Score.of(visit).beats(best)) else true)
  edit entry = @entries.get_or_insert(party.name, Entry {})
  if is_best { entry.best = written }
  entry.current = written
}

pub fn GuestBook.undo(edit self, party: Party) {
  var moves = @moves(party)
  moves.pop()
  @entries.get_or_insert(party.name, Entry {}).current = notation.write(moves)
}

pub fn GuestBook.start_over(edit self, party: Party) {
  @entries.get_or_insert(party.name, Entry {}).current = ""
}
