import ../parties { Party }
import ../staging { play_all, stones_of }

test "a second player is refused, but the first can be moved or sent off" {
  var visit = Party.coward.arrive(season: :lean)
  play_all(edit visit, "bones@C3")
  expect play_all(edit visit, "lion@B3") fails :already_on(:bones, Room { x: 2, y: 2 })
  expect visit.labours_left() == 1
  expect play_all(edit visit, "lion@B2") fails :seen_by(:philon, _)
  expect play_all(edit visit, "lion@C3") fails :room_taken
  play_all(edit visit, "bones@C1 bones@off")
  expect visit.labours_left() == 2
  play_all(edit visit, "lion@B3 C3-C4")
  expect play_all(edit visit, "poet@A4") fails :already_on(:lion, _)
}

test "the minotaur counts as a player, and the weaver doesn't" {
  var visit = Party.legend.arrive(season: :lean)
  play_all(edit visit, "host@F2")
  expect play_all(edit visit, "bones@B4") fails :already_on(:host, _)
}

test "a third passage is refused until one is put back, which takes a labour" {
  var visit = Party.mourners.arrive(season: :lean)
  play_all(edit visit, "C4-D4 D4-E4")
  expect play_all(edit visit, "E1-E2") fails :no_stone_left([_, _])
  expect play_all(edit visit, "A3-B3") fails :seen_by(_, _)
  play_all(edit visit, "walk")
  expect play_all(edit visit, "E1-E2") fails :no_stone_left([_, _])
  play_all(edit visit, "D4-E4 E1-E2")
  expect (visit.labours_left(), stones_of(visit)) == (0, "C4-D4 E1-E2")
  expect play_all(edit visit, "C4-D4") fails :no_labour_left
}

test "the ordinary season has neither limit" {
  var mourners = Party.mourners.arrive(), coward = Party.coward.arrive()
  play_all(edit mourners, "C4-D4 D4-E4 1: E1-E2")
  expect stones_of(mourners) == "C4-D4 D4-E4 E1-E2"
  play_all(edit coward, "bones@C3 lion@B3 1: poet@A4")
  expect coward.maze.encounters.size == 3
}
