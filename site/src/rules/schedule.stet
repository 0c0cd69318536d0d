// How moves are written by hand, in the model answers and in tests. A schedule has the words of
// notation.stet, and a number such as "5:" lets the party walk until they've taken that many steps.
//
// "1: bones@C3 3:" takes a step, puts the bones in C3, and takes two more steps.
import ./notation
import ./visit { Move }

// A schedule is never a player's text, so a slip in one is a bug, and isn't passed over.
pub fn read(text: Str) -> List<Move> {
  var moves = List<Move>(), taken = 0
  for word in text.words() {
    if word.strip_suffix(":")?.to_int() is some(step) {
      if step < taken { panic("a schedule goes back in time") }
      moves.append(List.filled(step - taken, Move.walk))
      taken = step
    } else {
      move = notation.read_move(word) else panic("a schedule has a word that isn't a move")
      if move == :walk { taken += 1 }
      moves.push(move)
    }
  }

  moves
}

test "a number stands for the steps that are still to be taken by then" {
  (text, words) = each(
    ("", ""),
    ("1: bones@C3 3:", "walk bones@C3 walk walk"),
    ("0: C3-C4 2: back 2: lion@off", "C3-C4 walk walk back lion@off"),
    ("walk C3-C4 2:", "walk C3-C4 walk"),
  )
  expect notation.write(read(text)) == words
}
