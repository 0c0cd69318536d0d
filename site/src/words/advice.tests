import ../rules/events { foresight }
import ../rules/meddling { drawn_moves }
import ../rules/parties { Party }
import ../rules/referee { Referee, refereed }
import ../rules/seasons { Season }
import ../rules/visit { Change, Move }
import ./reading { advice_after, names_spot }

test "it isn't going nicely when the lamps are about to run dry" {
  moves = "2: supper@C1 3: apple@F2 F3-F4 8: E4-E5 16:"
  expect advice_after(:friends, :ordinary, moves)
    == "In 8 steps, the lamps will run dry with someone still inside."
}

test "it isn't going nicely when a guest has a doubt" {
  expect advice_after(:friends, :ordinary, "2: supper@C1 3: apple@F2 5: C2-D2 7:")
    == "The stories are in hand, but Ianthe has noticed a change between C2 and D2. I could undo a few steps."
}

test "what the minotaur says of the next steps comes true, if the host leaves them alone" {
  set_time_limit(120s)
  var reassurances = 0, alarms = 0, doubts = 0
  for party in Party.all {
    for seed in 0..12 {
      var visit = party.arrive()
      for move in drawn_moves(party, u32(seed)) {
        visit.play(move) catch _ { continue }
        if move != :walk or visit.is_over() { continue }
        text = advice(visit, Forecast.of(visit), none)
        later = visit.after(List.filled(foresight, Move.walk))
        is_stranded = later.is_over() and not later.is_everyone_home()
        if text.contains("going nicely") {
          reassurances += 1
          expect later.visitors.all(it => it.story.has_turned() and it.mind.doubts.is_empty())
          expect not is_stranded
        }

        if text.contains("notice") {
          doubts += 1
          expect later.visitors.any(visitor => {
            text.contains(visitor.hero().title)
              and visitor.mind.doubts.any(it => names_spot(text, it.spot))
          })
        }

        if text.contains("see them out") { expect not is_stranded }
        if text.contains("run dry") {
          alarms += 1
          expect is_stranded and text.starts_with("In {later.step - visit.step} step")
        }
      }
    }
  }

  expect reassurances > 0 and alarms > 0 and doubts > 0
}

test "when a story needs another player, he says who has to go off, and whether it's time" {
  swap = "Philon needs the lion, so I must first send off the old bones at C1."
  expect advice_after(:coward, :lean, "1: C3-C4 bones@C1 2:")
    == "{swap} But Philon has yet to play that scene."
  moves = "1: C3-C4 bones@C1 5: C3-C4 D2-D3 8:"
  expect advice_after(:coward, :lean, moves) == swap
  expect advice_after(:coward, :lean, moves, held: :lion)
    == "To bring on the lion, I must first send off the old bones at C1."
  expect advice_after(:coward, :lean, moves, held: :bones)
    == "Now to choose a dark room for the old bones."
  expect advice_after(:coward, :lean, "{moves} bones@off")
    .starts_with("Philon needs the lion. I can pick")
}

test "he says so for a guest who isn't first on the list, and when it's he who has to go" {
  expect advice_after(:miser, :lean, "7: E2-E3 hoard@E4 13:")
    == "Kreon needs the lost lamb, so I must first send off the hoard at E4."
  expect advice_after(:legend, :lean, "host@F2")
    == "Drakon needs the old bones, so I must first send off myself at F2."
}

test "once every story is told, he names what's left to put back, unless he has a warning" {
  moves = "2: C1-C2 5: D1-E1 sphinx@D1 12: sphinx@off 13: C1-C2"
  expect advice_after(:champion, :lean, moves)
    == "Every story is told. Still to put back: the passage between D1 and E1."
  expect advice_after(:champion, :lean, "{moves} D1-E1")
    == "Every story is told. Now to see them out."
  expect advice_after(:mourners, :lean, "1: C4-D4 4: shade@D2 5: E1-E2 9: C4-D4 D4-E4 31:")
    == "In 1 step, the lamps will run dry with someone still inside."
}

test "in a lean visit, he names just what the referee says is on or out of place" {
  set_time_limit(120s)
  var swaps = 0, lists = 0
  for party in Party.all {
    for seed in 0..6 {
      moves = drawn_moves(party, u32(seed), season: :lean)
      var visit = party.arrive(season: :lean)
      for at, move in moves {
        visit.play(move) catch _ { continue }
        if move != :walk or visit.is_over() { continue }
        text = advice(visit, Forecast.of(visit), none)
        referee = refereed(party, moves[..at + 1], season: :lean)
        rooms = referee.still_out().filter(it => it is :room(_))
        named = Set.of(visit.maze.spots().filter(it => names_spot(text, it)))
        if text.contains(" needs the ") {
          swaps += rooms.size
          expect named == Set.of(rooms)
        }

        if text.starts_with("Every story is told") {
          if named.size > 1 { lists += 1 }
          expect named == Set.of(referee.still_out())
        }
      }
    }
  }

  expect swaps > 0 and lists > 0
}

// Whether the referee allows any of these changes.
fn allows_any(referee: Referee, changes: [Change]) -> Bool {
  changes.any(change => {
    var trial = copy referee
    trial.change(change) is none
  })
}

fn placings(player: Encounter, referee: Referee) -> List<Change> {
  referee.maze.spots().filter_map(spot => {
    :room(room) = spot else return none
    if referee.maze.room_of(player) == room { none } else { Change.place(player, room) }
  })
}

fn wallings(referee: Referee) -> List<Change> {
  referee.maze.spots().filter_map(spot => {
    :passage(passage) = spot else return none
    if referee.maze.look(spot) == :doorway { Change.shift(passage) } else { none }
  })
}

test "when he suggests a click, the referee allows one, and otherwise he says what he lacks" {
  set_time_limit(120s)
  season = each(Season.all)
  var clicks = 0, stones = 0, labours = 0
  for party in Party.all {
    for seed in 0..8 {
      var visit = party.arrive(season: season), referee = refereed(party, [], season: season)
      for move in drawn_moves(party, u32(seed), season: season) {
        visit.play(move) catch _ { continue }
        referee.play(move)
        if visit.is_over() { break }
        forecast = Forecast.of(visit)
        text = advice(visit, forecast, none)
        if text.contains("A click") { expect allows_any(referee, wallings(referee)) }
        for player in visit.company {
          can_place = allows_any(referee, placings(player, referee))
          if text.contains("needs {player.phrase}. I can pick") { expect can_place }
          expect advice(visit, forecast, player).contains("choose a dark room") == can_place
        }

        if not text.contains("reach the exit") { continue }
        if season == :lean and referee.out_of_place(referee.maze).size == 2 {
          stones += 1
          expect text.ends_with("both my stones are in use.") and not text.contains("click")
        } else if referee.labours_for(referee.maze) == 2 {
          labours += 1
          expect text.ends_with("no labour left.") and not text.contains("click")
        } else {
          clicks += 1
          expect text.ends_with("A click on a dark doorway would wall it up.")
        }
      }
    }
  }

  expect clicks > 0 and labours > 0 and (stones > 0) == (season == :lean)
}

test "with a player in hand whom he can't move, he says why in place of asking for a room" {
  expect advice_after(:coward, :lean, "1: A1-B1 D1-E1", held: :lion)
    == "Two labours a step is my limit. I should let them walk, or undo a change."
  expect advice_after(:coward, :lean, "bones@C3 2:", held: :bones)
    == "Not while Philon can see into C3."
  expect advice_after(:coward, :lean, "bones@C3 D1-E1", held: :bones)
    == "Now to choose a dark room for the old bones."
}
