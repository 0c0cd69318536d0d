import ../meddling { tidying_moves }
import ../parties { Party }
import ../referee { refereed }
import ../staging { play_all, stones_of, visit_after }

// Who is on, the passages that are out of place, and the labours that are left and spent.
fn standing(visit: Visit) -> (Text, Text, Int, Int) {
  player = visit.maze.player_on().map(it => Text(it.0.name)) else ""
  (player, stones_of(visit), visit.labours_left(), visit.labours_spent())
}

test "a press takes the player first, and then the passages in the order of the gauges" {
  (moves, left) = each(
    ("2: C1-C2 5: D1-E1 sphinx@D1 12:", "D1-E1"),
    ("2: D1-E1 C1-C2 5: sphinx@D1 12:", "C1-C2"),
    ("2: C1-C2 D1-E1 C1-C2 C1-C2 5: sphinx@D1 12:", "C1-C2"),
  )
  expect standing(visit_after(:champion, :lean, "{moves} back")) == ("", left, 0, 5)
}

test "whatever wins a labour back goes first, and pays for something else" {
  (moves, after) = each(
    ("shade@D2 C4-D4 1: E1-E2", ("", "", 0, 4)),
    ("C4-D4 1: D4-E4 shade@D2", ("", "", 1, 2)),
    ("shade@D2 C4-D4 1: C4-D4 E1-E2", ("", "", 0, 4)),
    ("C4-D4 E1-E2 1: shade@D2", ("", "", 0, 4)),
  )
  expect standing(visit_after(:mourners, :lean, "{moves} back")) == after
}

test "a player who has just been moved goes off for the same labour" {
  expect standing(visit_after(:mourners, :lean, "shade@D2 C4-D4 1: shade@G1 C4-D4 back"))
    == ("", "", 0, 4)
}

test "what's in sight stays out, and its labour goes to the next thing" {
  expect standing(visit_after(:champion, :lean, "2: D1-E1 C1-C2 5: sphinx@D1 11: back"))
    == ("", "D1-E1", 0, 5)
  expect standing(visit_after(:champion, :lean, "2: C1-C2 5: D1-E1 sphinx@D1 back"))
    == ("", "C1-C2", 2, 1)
}

test "a press is refused if it would change nothing, after the end, and in an ordinary visit" {
  moves = "2: C1-C2 5: D1-E1 sphinx@D1"
  expect visit_after(:champion, :lean, "back") fails :nothing_goes_back
  expect visit_after(:champion, :lean, "{moves} 8: back") fails :nothing_goes_back
  expect visit_after(:champion, :lean, "{moves} 12: back back") fails :nothing_goes_back
  expect visit_after(:champion, :lean, "{moves} 14: back") fails :visit_over
  var ordinary = Party.mourners.arrive()
  expect play_all(edit ordinary, "C4-D4 back") fails :nothing_goes_back
}

test "a press leaves the visit as its changes would one by one, labours and all" (seed: u32) {
  party = each(Party.all)
  var visit = party.arrive(season: :lean), referee = refereed(party, [], season: :lean)
  var by_hand = party.arrive(season: :lean)
  for move in tidying_moves(party, seed) {
    visit.play(move) catch _ { continue }
    if move == :put_everything_back {
      for change in referee.put_everything_back() { by_hand.change(change) }
    } else {
      by_hand.play(move)
      referee.play(move)
    }

    expect visit == by_hand and standing(visit) == standing(by_hand)
  }
}
