import ./grid { Passage, Room }
import ./notation
import ./parties { Party }
import ./visit { Visit }

fn make(edit visit: Visit, moves: Str) {
  for move in notation.read(moves) { visit.play(move) }
}

fn names_of(passages: [Passage]) -> Text { notation.write(passages.map(it => :change(:shift(it)))) }

test "the lamps last four steps longer in the lean season" {
  expect Party.all.map(it => it.arrive(season: :lean).oil) == [20, 26, 28, 32, 32, 36]
}

test "a second player is refused, but the first can be moved or sent off" {
  var visit = Party.coward.arrive(season: :lean)
  make(edit visit, "bones@C3")
  expect make(edit visit, "lion@B3") fails :already_on(:bones, Room { x: 2, y: 2 })
  expect visit.labours_left() == 1
  expect make(edit visit, "lion@B2") fails :seen_by(:philon, _)
  expect make(edit visit, "lion@C3") fails :room_taken
  make(edit visit, "bones@C1 bones@off")
  expect visit.labours_left() == 2
  make(edit visit, "lion@B3 C3-C4")
  expect make(edit visit, "poet@A4") fails :already_on(:lion, _)
}

test "the minotaur counts as a player, and the weaver doesn't" {
  var visit = Party.legend.arrive(season: :lean)
  make(edit visit, "host@F2")
  expect make(edit visit, "bones@B4") fails :already_on(:host, _)
}

test "a third passage is refused until one is put back, which takes a labour" {
  var visit = Party.mourners.arrive(season: :lean)
  make(edit visit, "C4-D4 D4-E4")
  expect make(edit visit, "E1-E2") fails :no_stone_left([_, _])
  expect make(edit visit, "A3-B3") fails :seen_by(_, _)
  make(edit visit, "walk")
  expect make(edit visit, "E1-E2") fails :no_stone_left([_, _])
  make(edit visit, "D4-E4 E1-E2")
  expect (visit.labours_left(), names_of(visit.out_of_place.keys())) == (0, "C4-D4 E1-E2")
  expect make(edit visit, "C4-D4") fails :no_labour_left
}

test "the ordinary season has neither limit" {
  var mourners = Party.mourners.arrive(), coward = Party.coward.arrive()
  make(edit mourners, "C4-D4 D4-E4 walk E1-E2")
  expect names_of(mourners.out_of_place.keys()) == "C4-D4 D4-E4 E1-E2"
  make(edit coward, "bones@C3 lion@B3 walk poet@A4")
  expect coward.maze.encounters.size == 3
}
