// Plays the six real parties beside the referee, with a host who meddles at random.
import ./grid { Room, Spot }
import ./meddling { drawn_ending, drawn_moves, tidying_moves }
import ./mind { Doubt }
import ./notation
import ./referee { Bar, Referee, refereed }
import ./score { Laurel, Score, has_earned }
import ./staging { visit_after }
import ./visit { Move }

fn expect_same(visit: Visit, referee: Referee) {
  expect (visit.maze, visit.step, visit.is_over())
    == (referee.maze, referee.step, referee.is_over())
  labours = referee.labours_for(referee.maze)
  expect (visit.labours_left(), Score.of(visit).labours)
    == (2 - labours, referee.earlier_labours + labours)
  expect Laurel.all.filter(it => has_earned(visit, it)) == referee.laurels()
  expect Set.of(visit.out_of_place.keys().map(it => Spot.passage(it)))
    == Set.of(referee.out_of_place(referee.maze))
  expect visit.choices().map(it => it.direction) == referee.ways()
  for i, guest in referee.guests {
    visitor = visit.visitors[i]
    expect (visitor.hero(), visitor.room, visitor.is_home)
      == (guest.hero, guest.room, guest.is_home)
    expect visitor.mind.doubts == guest.doubts
    expect Beat.all.filter_map(it => visitor.story.step_of(it)) == guest.beats
    if guest.is_home { continue }
    for spot in referee.maze.spots() {
      expect visitor.mind.recall(spot, visit.step + 1)?.look == guest.belief(spot)
      expect visitor.mind.has_inked(spot) == guest.map.has(spot)
    }
  }
}

fn accepts(edit visit: Visit, move: Move) -> Bool {
  visit.play(move) catch _ { return false }
  true
}

// Makes the move, or else returns what bars it. A lean season's refusal has to name what's in use.
fn bar_to(edit visit: Visit, move: Move, referee: Referee) -> Bar? {
  visit.play(move) catch refusal {
    return match refusal {
      :already_on(player, room) => {
        expect referee.players_on(referee.maze) == [player] and referee.maze.room_of(player) == room
        :second_player
      }
      :no_stone_left(passages) => {
        expect Set.of(passages.map(it => Spot.passage(it)))
          == Set.of(referee.out_of_place(referee.maze))
        :third_passage
      }
      :no_labour_left => :labours
      else => :house_rules
    }
  }

  none
}

fn expect_as_refereed(party: Party, season: Season, moves: [Move]) {
  var visit = party.arrive(season: season), referee = refereed(party, [], season: season)
  expect_same(visit, referee)
  for move in moves {
    intended = visit.choices()
    was_over = referee.is_over()
    bar = bar_to(edit visit, move, referee)
    is_accepted = bar is none
    if move is :change(change) {
      expect bar == referee.change(change)

      // A change that nobody can see sways nobody.
      expect visit.choices() == intended
    } else if move == :put_everything_back {
      made = referee.put_everything_back()
      expect is_accepted == not made.is_empty()
    } else {
      expect is_accepted == not was_over
      if is_accepted { referee.walk() }
    }

    if is_accepted { expect_same(visit, referee) }
  }

  // A saved visit is replayed from its moves.
  expect_same(party.arrive(season: season).after(notation.read(notation.write(moves))), referee)
}

test "every party's visit goes as the referee says" (seed: u32) {
  (party, season) = (each(Party.all), each(Season.all))
  expect_as_refereed(party, season, drawn_moves(party, seed, season: season))
}

test "putting everything back goes as the referee says" (seed: u32) {
  (party, season) = (each(Party.all), each(Season.all))
  expect_as_refereed(party, season, tidying_moves(party, seed))
}

test "in every party, guests only doubt what the host has changed" (seed: u32) {
  (party, season) = (each(Party.all), each(Season.all))
  var visit = party.arrive(season: season), changed = Set<Spot>()
  for move in drawn_moves(party, seed, season: season) {
    earlier = visit.maze
    if not accepts(edit visit, move) { continue }
    for spot in earlier.spots() {
      if earlier.look(spot) != visit.maze.look(spot) { changed.add(spot) }
    }

    expect visit.visitors.all(it => it.mind.doubts.all(doubt => changed.has(doubt.spot)))
  }
}

test "the drawn visits reach the endings that the rules have to get right" {
  party = each(Party.friends, :miser, :legend)
  endings = List.filled_by(150, seed => drawn_ending(party, u32(seed)))
  for laurels in 0..=3 { expect endings.any(it => Score.of(it).laurels == laurels) }
  for i in 0..heroes_of(party).size {
    expect endings.any(it => it.visitors[i].mind.suspicion() == :certain)
  }

  expect endings.any(
    it => it.visitors.any(visitor => visitor.is_home) and not it.is_everyone_home()
  )
}

test "Theseus doubts a wall on his old map the first time he sees it, and the others don't" {
  visit = visit_after(:legend, :ordinary, "B3-C3 3:")
  wall = Spot.passage(Room { x: 1, y: 2 }.passage(:east))
  expect visit.visitors.map(it => it.mind.doubts.size) == [0, 0, 1]
  expect visit.visitors[2].mind.doubts
    == [Doubt { spot: wall, believed: :doorway, found: :wall, step: 1, was_inked: true }]
}

test "the drawn lean visits reach every score" {
  endings = Party.all.flat_map(
    party => List.filled_by(100, seed => drawn_ending(party, u32(seed), season: :lean))
  )
  for laurels in 0..=4 { expect endings.any(it => Score.of(it).laurels == laurels) }
}

test "the lamps last four steps longer in the lean season" {
  expect Party.all.map(it => it.arrive(season: :lean).oil) == [20, 26, 28, 32, 32, 36]
}
