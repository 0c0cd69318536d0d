// A way to write down the host's moves. A visit is kept as its moves, and played again
// from the start whenever it's needed, so a saved visit can't break the rules either.
//
// "C2-D2 lion@B4 walk lion@off" shifts the passage between C2 and D2, puts the lion in B4, lets the
// party take a step, and sends the lion off. "back" is a press of "Put everything back", which is
// one move however much it changes, so that one undo takes it back.
import ./encounters { Encounter }
import ./grid { Room }
import ./visit { Move }

pub fn write(moves: [Move]) -> Text { moves.map(write_move).join(" ") }

fn write_move(move: Move) -> Text {
  match move {
    :walk => "walk"
    :put_everything_back => "back"
    :change(:shift(passage)) => passage.name()
    :change(:place(encounter, room)) => "{encounter.name}@{room.name()}"
    :change(:send_off(encounter)) => "{encounter.name}@off"
  }
}

// Leaves out any word that isn't a move.
pub fn read(text: Str) -> List<Move> { text.words().list().filter_map(read_move) }

pub fn read_move(word: Str) -> Move? {
  if word == "walk" { return :walk }
  if word == "back" { return :put_everything_back }
  if word.cut('@') is (name, some(place)) {
    encounter = try Encounter.from_name(name)
    return :change(
      if place == "off" { :send_off(encounter) } else { :place(encounter, try Room.named(place)) }
    )
  }

  (first, second) = word.cut('-')
  (from, to) = (try Room.named(first), try Room.named(try second))
  if from.distance(to) != 1 { return none }
  :change(:shift(from.passage(from.toward(to))))
}

test "moves read back as they were written" {
  text = "C2-D2 lion@B4 walk A1-A2 lion@off back"
  expect read(text)[1] == :change(:place(:lion, Room { x: 1, y: 3 }))
  expect write(read(text)) == text
}

test "a word that isn't a move is left out" {
  expect read("A1-C1 A1-A1 A1- dragon@A1 lion@ lion@A0 lion@é1 3: walk") == [:walk]
}

test "any text can be read" (text: Text) { expect read(write(read(text))) == read(text) }
