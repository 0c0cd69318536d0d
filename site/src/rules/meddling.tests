// Helpers that draw moves and visits for other tests: hosts who meddle at random with one of the
// six real parties.
import random { Rng }
import ./encounters { Encounter }
import ./events { Forecast }
import ./grid { Direction, Room }
import ./heroes { Hero, cue_for }
import ./parties { Party, heroes_of }
import ./score { model_answer }
import ./seasons { Season }
import ./visit { Change, Move, Visit }
import ./visitor { Visitor }

// Any change at all, including those outside the walls and those that move a landmark.
fn drawn_change(edit rng: Rng, visit: Visit) -> Change {
  room = Room { x: rng.below(visit.maze.width + 1), y: rng.below(visit.maze.height + 1) }
  cast = if rng.chance(0.9) { visit.company } else { Encounter.all.map(it => it) }
  player = cast[rng.below(cast.size)]
  match rng.below(10) {
    0 => :send_off(player)
    1..=3 => :place(player, room)
    else => :shift(room.passage(Direction.all[rng.below(4)]))
  }
}

// The model answer, so that stories get told and friends part, with a little meddling or a lot.
// It runs on past the end of the oil.
pub fn drawn_moves(party: Party, seed: u32, season: Season = :ordinary) -> List<Move> {
  visit = party.arrive(season: season)
  var rng = random.new(seed), moves = List<Move>()
  rate = [0.05, 0.2, 0.7][rng.below(3)]
  for move in model_answer(party, season: season) + List.filled(visit.oil, Move.walk) {
    while rng.chance(rate) {
      change = drawn_change(edit rng, visit)
      moves.push(:change(change))
      if rng.chance(0.2) { moves.push(:change(change)) }
    }

    moves.push(move)
  }

  moves
}

// A host who meddles with a lean visit, and now and then presses "Put everything back".
pub fn tidying_moves(party: Party, seed: u32) -> List<Move> {
  var rng = random.new(seed), moves = List<Move>()
  for move in drawn_moves(party, seed, season: :lean) {
    moves.push(move)
    while rng.chance(0.15) { moves.push(:put_everything_back) }
  }

  moves
}

// A host who sets out the whole company at random, and then leaves the party to walk. That brings
// far more encounters out of turn, or in the wrong company.
pub fn careless_moves(party: Party, seed: u32) -> List<Move> {
  visit = party.arrive()
  var rng = random.new(seed), moves = List<Move>()
  for player in visit.company {
    room = Room { x: rng.below(visit.maze.width), y: rng.below(visit.maze.height) }
    moves.extend([:change(:place(player, room)), :walk])
  }

  moves + List.filled(party.oil, Move.walk)
}

// The moves of both kinds of host, with each party.
pub fn drawn_plays(seed: u32) -> List<(Party, List<Move>)> {
  Party.all.flat_map(it => [(it, drawn_moves(it, seed)), (it, careless_moves(it, seed))])
}

// A visit at each step before its end, with a host who only looks after one guest's story. The
// guests start in rooms drawn at random, since those who arrive together seldom leave apart.
pub fn one_sided_visit(party: Party, season: Season, favourite: Hero, seed: u32) -> List<Visit> {
  usual = party.arrive(season: season)
  var rng = random.new(seed), visitors = List<Visitor>(), steps = List<Visit>()
  for hero in heroes_of(party) {
    room = Room { x: rng.below(usual.maze.width - 1), y: rng.below(usual.maze.height) }
    visitors.push(Visitor(hero, room))
  }

  var visit = Visit(usual.maze, visitors, usual.company, usual.oil, season: season)
  while not visit.is_over() {
    if rng.chance(0.3) {
      visit = visit.after([:change(drawn_change(edit rng, visit))])
    }

    visit = visit.after(cue_next_player(visit, favourite))
    steps.push(visit)
    visit.walk()
  }

  steps
}

// Puts the player that this guest needs next in the first dark room on their way.
fn cue_next_player(visit: Visit, hero: Hero) -> List<Move> {
  beat = visit.visitors.first_where(it => it.hero() == hero)?.story.next_beat() else return []
  player = cue_for(hero, beat).encounter else return []
  trail = Forecast.of(visit).trails.first_where(it => it.hero == hero) else return []
  room = trail.rooms.first_where(it => visit.watcher(:room(it)) is none) else return []
  (other, _) = visit.in_the_way_of(player) else return [:change(:place(player, room))]
  [:change(:send_off(other)), :change(:place(player, room))]
}

pub fn drawn_ending(party: Party, seed: u32, season: Season = :ordinary) -> Visit {
  party.arrive(season: season).after(drawn_moves(party, seed, season: season))
}
