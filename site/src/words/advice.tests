import ../rules/notation
import ../rules/parties { Party }

fn advice_after(party: Party, moves: Str) -> Text {
  visit = party.arrive().after(notation.read(moves.replace(".", "walk")))
  advice(visit, Forecast.of(visit), none)
}

test "it isn't going nicely when the lamps are about to run dry" {
  moves = ". . supper@C1 . apple@F2 F3-F4 . . . . . E4-E5 . . . . . . . ."
  expect advice_after(:friends, moves)
    == "In 8 steps, the lamps will run dry with someone still inside."
}

test "it isn't going nicely when a guest has a doubt" {
  expect advice_after(:friends, ". . supper@C1 . apple@F2 . . C2-D2 . .")
    == "The stories are in hand, but Ianthe has noticed a change. I could undo a few steps."
}
