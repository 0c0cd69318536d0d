import ./grid { Passage, Room }
import ./meddling { tidying_moves }
import ./parties { Party }
import ./referee { refereed }
import ./staging { play_all, visit_after }
import ./visit { Visit }

fn names_of(passages: [Passage]) -> Text { passages.map(it => it.name()).join(" ") }

test "the lamps last four steps longer in the lean season" {
  expect Party.all.map(it => it.arrive(season: :lean).oil) == [20, 26, 28, 32, 32, 36]
}

test "a second player is refused, but the first can be moved or sent off" {
  var visit = Party.coward.arrive(season: :lean)
  play_all(edit visit, "bones@C3")
  expect play_all(edit visit, "lion@B3") fails :already_on(:bones, Room { x: 2, y: 2 })
  expect visit.labours_left() == 1
  expect play_all(edit visit, "lion@B2") fails :seen_by(:philon, _)
  expect play_all(edit visit, "lion@C3") fails :room_taken
  play_all(edit visit, "bones@C1 bones@off")
  expect visit.labours_left() == 2
  play_all(edit visit, "lion@B3 C3-C4")
  expect play_all(edit visit, "poet@A4") fails :already_on(:lion, _)
}

test "the minotaur counts as a player, and the weaver doesn't" {
  var visit = Party.legend.arrive(season: :lean)
  play_all(edit visit, "host@F2")
  expect play_all(edit visit, "bones@B4") fails :already_on(:host, _)
}

test "a third passage is refused until one is put back, which takes a labour" {
  var visit = Party.mourners.arrive(season: :lean)
  play_all(edit visit, "C4-D4 D4-E4")
  expect play_all(edit visit, "E1-E2") fails :no_stone_left([_, _])
  expect play_all(edit visit, "A3-B3") fails :seen_by(_, _)
  play_all(edit visit, "walk")
  expect play_all(edit visit, "E1-E2") fails :no_stone_left([_, _])
  play_all(edit visit, "D4-E4 E1-E2")
  expect (visit.labours_left(), names_of(visit.out_of_place.keys())) == (0, "C4-D4 E1-E2")
  expect play_all(edit visit, "C4-D4") fails :no_labour_left
}

test "the ordinary season has neither limit" {
  var mourners = Party.mourners.arrive(), coward = Party.coward.arrive()
  play_all(edit mourners, "C4-D4 D4-E4 1: E1-E2")
  expect names_of(mourners.out_of_place.keys()) == "C4-D4 D4-E4 E1-E2"
  play_all(edit coward, "bones@C3 lion@B3 1: poet@A4")
  expect coward.maze.encounters.size == 3
}

// Who is on, the passages that are out of place, and the labours that are left and spent.
fn standing(visit: Visit) -> (Text, Text, Int, Int) {
  player = visit.maze.player_on().map(it => Text(it.0.name)) else ""
  (player, names_of(visit.out_of_place.keys()), visit.labours_left(), visit.labours_spent())
}

test "a press takes the player first, and then the passages in the order of the gauges" {
  (moves, left) = each(
    ("2: C1-C2 5: D1-E1 sphinx@D1 12:", "D1-E1"),
    ("2: D1-E1 C1-C2 5: sphinx@D1 12:", "C1-C2"),
    ("2: C1-C2 D1-E1 C1-C2 C1-C2 5: sphinx@D1 12:", "C1-C2"),
  )
  expect standing(visit_after(:champion, :lean, "{moves} back")) == ("", left, 0, 5)
}

test "whatever wins a labour back goes first, and pays for something else" {
  (moves, after) = each(
    ("shade@D2 C4-D4 1: E1-E2", ("", "", 0, 4)),
    ("C4-D4 1: D4-E4 shade@D2", ("", "", 1, 2)),
    ("shade@D2 C4-D4 1: C4-D4 E1-E2", ("", "", 0, 4)),
    ("C4-D4 E1-E2 1: shade@D2", ("", "", 0, 4)),
  )
  expect standing(visit_after(:mourners, :lean, "{moves} back")) == after
}

test "a player who has just been moved goes off for the same labour" {
  expect standing(visit_after(:mourners, :lean, "shade@D2 C4-D4 1: shade@G1 C4-D4 back"))
    == ("", "", 0, 4)
}

test "what's in sight stays out, and its labour goes to the next thing" {
  expect standing(visit_after(:champion, :lean, "2: D1-E1 C1-C2 5: sphinx@D1 11: back"))
    == ("", "D1-E1", 0, 5)
  expect standing(visit_after(:champion, :lean, "2: C1-C2 5: D1-E1 sphinx@D1 back"))
    == ("", "C1-C2", 2, 1)
}

test "a press is refused if it would change nothing, after the end, and in an ordinary visit" {
  moves = "2: C1-C2 5: D1-E1 sphinx@D1"
  expect visit_after(:champion, :lean, "back") fails :nothing_goes_back
  expect visit_after(:champion, :lean, "{moves} 8: back") fails :nothing_goes_back
  expect visit_after(:champion, :lean, "{moves} 12: back back") fails :nothing_goes_back
  expect visit_after(:champion, :lean, "{moves} 14: back") fails :visit_over
  var ordinary = Party.mourners.arrive()
  expect play_all(edit ordinary, "C4-D4 back") fails :nothing_goes_back
}

test "a press leaves the visit as its changes would one by one, labours and all" (seed: u32) {
  party = each(Party.all)
  var visit = party.arrive(season: :lean), referee = refereed(party, [], season: :lean)
  var by_hand = party.arrive(season: :lean)
  for move in tidying_moves(party, seed) {
    visit.play(move) catch _ { continue }
    if move == :put_everything_back {
      for change in referee.put_everything_back() { by_hand.change(change) }
    } else {
      by_hand.play(move)
      referee.play(move)
    }

    expect visit == by_hand and standing(visit) == standing(by_hand)
  }
}
