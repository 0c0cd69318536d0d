// A slow, plain version of the rules, written from README.md for tests to compare with the real
// ones. It's told where the labyrinth starts and who is in it, and works out the rest for itself.
// Tests get one from `refereed`.
import ./encounters { Encounter }
import ./grid { Direction, Passage, Room, Spot }
import ./heroes { Beat, Hero, cue_for }
import ./maze { Look, Maze }
import ./mind { Doubt }
import ./parties { Party, drawing_for, heroes_of }
import ./plan
import ./score { Laurel }
import ./seasons { Season }
import ./visit { Change, Move }

// The plain way to find what's lit is to walk down each corridor until a wall stops you.
pub fn lit_by_walking(maze: Maze, from: Room) -> Set<Spot> {
  var lit = Set<Spot>()
  for direction in Direction.all {
    var room = from
    loop {
      lit.add(:room(room))
      for side in sides_of(maze, room) { lit.add(side) }
      if not maze.is_open(room, direction) { break }
      room = room.next(direction)
    }
  }

  lit
}

fn sides_of(maze: Maze, room: Room) -> List<Spot> {
  Direction.all
    .filter(way => maze.has_room(room.next(way)))
    .map(way => Spot.passage(room.passage(way)))
}

// An arrival at which a beat didn't play. It came too soon, unless there's a `friend` to blame.
pub data Letdown { step: Int, beat: Beat, encounter: Encounter, friend: Hero? }

pub data Guest {
  hero: Hero,
  room: Room,
  map: Map<Spot, Look> = Map(),
  // What else they've seen, and for how many more steps they'll remember it.
  memory: Map<Spot, (Look, Int)> = Map(),
  doubts: List<Doubt> = [],
  // The step at which each beat has played so far.
  beats: List<Int> = [],
  letdowns: List<Letdown> = [],
  // The step at which they came into this room.
  arrived_at: Int = 0,
  is_home: Bool = false,
  facing: Direction = :east,
  walked: Set<Room> = Set(),
}

fn Guest.map_room(edit self, maze: Maze, room: Room) {
  for side in sides_of(maze, room) { @map[side] = maze.look(side) }
}

// What they expect to find there at the next step.
pub fn Guest.belief(self, spot: Spot) -> Look? {
  if @map.get(spot) is some(look) { return look }
  @memory.get(spot).map(it => it.0)
}

fn Guest.look_around(edit self, maze: Maze, step: Int) {
  lit = lit_by_walking(maze, @room)
  for spot in maze.spots().filter(it => lit.has(it)) {
    found = maze.look(spot)
    if @belief(spot) is some(believed) and believed != found {
      @doubts.push(Doubt { spot, believed, found, step, was_inked: @map.has(spot) })
    }

    if @map.has(spot) { @map[spot] = found }
  }

  for _, edit glimpse in @memory { glimpse.1 -= 1 }
  @memory.retain((_, glimpse) => glimpse.1 > 0)
  for spot in lit { @memory[spot] = (maze.look(spot), @hero.memory) }
  @map_room(maze, @room)
  @walked.add(@room)
}

fn Guest.meet(edit self, encounter: Encounter?, present: [Hero], step: Int) {
  cue = cue_for(@hero, Beat.all.get(@beats.size) else return)
  if cue.encounter is not none and cue.encounter != encounter { return }
  if cue.company is :beside(friend) and not present.has(friend) { return }
  if cue.company is :away_from(friend) and present.has(friend) { return }
  @beats.push(step)
}

fn Guest.note_letdowns(edit self, encounter: Encounter, step: Int) {
  for beat in Beat.all[@beats.size..] {
    cue = cue_for(@hero, beat)
    if cue.encounter != encounter { continue }
    is_next = Int(beat) == @beats.size
    friend = if is_next and cue.company is :beside(it) | :away_from(it) { some(it) } else { none }
    @letdowns.push(Letdown { step, beat, encounter, friend })
  }
}

// Whether they'll take the step after this one by themselves.
fn Guest.is_alone(self, step: Int) -> Bool {
  beat = @hero.leaves_after else return false
  @beats.get(Int(beat)) is some(left_at) and step < left_at + 3
}

fn Guest.ways_by_habit(self) -> [Direction; 4] {
  (ahead, right, back, left) = match @facing {
    :north => (Direction.north, Direction.east, Direction.south, Direction.west)
    :east => (:east, :south, :west, :north)
    :south => (:south, :west, :north, :east)
    :west => (:west, :north, :east, :south)
  }

  match @hero.habit {
    :left_hand => [left, ahead, right, back]
    :straight_on => [ahead, left, right, back]
    :right_hand => [right, ahead, left, back]
  }
}

// How many steps their map says it is to a room that they haven't walked, if they set out this way.
fn Guest.steps_to_new_room(self, first: Direction) -> Int? {
  var reached = Set.of([@room.next(first)])
  for steps in 1..=@walked.size {
    if reached.any(it => not @walked.has(it)) { return steps }
    for room in copy reached {
      for way in Direction.all {
        if @map.get(:passage(room.passage(way))) == :doorway and room.next(way) != @room {
          reached.add(room.next(way))
        }
      }
    }
  }

  none
}

// How many steps it is straight ahead to the first of these rooms, unless a wall comes first.
fn steps_ahead(maze: Maze, from: Room, way: Direction, rooms: [Room]) -> Int? {
  var room = from, steps = 0
  while maze.is_open(room, way) {
    room = room.next(way)
    steps += 1
    if rooms.has(room) { return steps }
  }

  none
}

// The way with the fewest steps, and the first of them in a tie.
fn shortest(ways: [Direction], steps: fn(Direction) -> Int?) -> Direction? {
  ways.filter_map(way => steps(way).map(count => (way, count))).min_by(it => it.1).map(it => it.0)
}

pub data Referee {
  maze: Maze,
  guests: List<Guest>,
  company: List<Encounter>,
  oil: Int,
  season: Season,
  at_arrival: Maze,
  at_last_step: Maze,
  step: Int = 0,
  earlier_labours: Int = 0,
  // The passages that are out of place, from the one that has been so the longest.
  stones: List<Passage> = [],
}

const theseus_old_route = "B5 B4 B3 C3 D3 D2 E2"

// It takes the labyrinth's drawing, the guests and the company from parties.stet.
fn referee_for(party: Party, season: Season) -> Referee {
  maze = plan.read(drawing_for(party))
  var guests = heroes_of(party).map(hero => Guest { hero, room: maze.entrance })
  for edit guest in guests {
    if guest.hero != :theseus { continue }
    for name in theseus_old_route.words() {
      guest.map_room(maze, Room.named(name) else panic("no such room"))
    }
  }

  var referee = Referee {
    maze,
    guests,
    company: party.company(),
    oil: party.oil + if season == :lean { 4 } else { 0 },
    season,
    at_arrival: maze,
    at_last_step: maze,
  }

  referee.look_around()
  referee
}

// How the referee says that a visit stands after these moves.
pub fn refereed(party: Party, moves: [Move], season: Season = :ordinary) -> Referee {
  var referee = referee_for(party, season)
  for move in moves { referee.play(move) }
  referee
}

pub fn Referee.is_over(self) -> Bool { @step == @oil or @guests.all(it => it.is_home) }

pub fn Referee.is_watched(self, spot: Spot) -> Bool {
  @guests.any(it => not it.is_home and lit_by_walking(@maze, it.room).has(spot))
}

// The walls and players that would be out of place in this maze, compared with the last step.
pub fn Referee.labours_for(self, maze: Maze) -> Int {
  maze.spots().count(it => it is :passage(_) and maze.look(it) != @at_last_step.look(it))
    + @company.count(it => maze.room_of(it) != @at_last_step.room_of(it))
}

pub fn Referee.out_of_place(self, maze: Maze) -> List<Spot> {
  maze.spots().filter(it => it is :passage(_) and maze.look(it) != @at_arrival.look(it))
}

pub fn Referee.players_on(self, maze: Maze) -> List<Encounter> {
  @company.filter(it => maze.room_of(it) is not none)
}

// The rooms of the players who are on, and the passages that are out of place.
pub fn Referee.still_out(self) -> List<Spot> {
  rooms = @players_on(@maze).filter_map(it => @maze.room_of(it))
  rooms.map(it => Spot.room(it)) + @out_of_place(@maze)
}

// What can bar a change, in the order in which the reasons are given. Sight and a taken room are
// among the `house_rules`.
pub type Bar = house_rules | second_player | third_passage | labours

// Makes the change, or else returns what bars it.
pub fn Referee.change(edit self, change: Change) -> Bar? {
  var maze = @maze
  match change {
    :shift(passage) => {
      if not maze.spots().has(:passage(passage)) { return :house_rules }
      if maze.walls.has(passage) {
        maze.walls.swap_remove(passage)
      } else {
        maze.walls.add(passage)
      }
    }
    :place(player, _) | :send_off(player) => {
      if not @company.has(player) { return :house_rules }
      maze.encounters.retain((_, it) => it != player)
    }
  }

  if change is :place(player, room) {
    if not maze.has_room(room) or room == maze.exit or maze.encounters.has(room) {
      return :house_rules
    }

    maze.encounters[room] = player
  }

  altered = maze.spots().filter(it => maze.look(it) != @maze.look(it))
  if @is_over() or altered.any(it => @is_watched(it)) { return :house_rules }
  if @season == :lean and @players_on(maze).size > 1 { return :second_player }
  if @season == :lean and @out_of_place(maze).size > 2 { return :third_passage }
  if @labours_for(maze) > 2 { return :labours }
  @maze = maze
  if change is :shift(passage) {
    if @stones.has(passage) { @stones.retain(it => it != passage) } else { @stones.push(passage) }
  }

  none
}

fn Referee.wins_a_labour(self, change: Change) -> Bool {
  var trial = copy self
  trial.change(change) is none and @labours_for(trial.maze) < @labours_for(@maze)
}

// Presses "Put everything back", and returns the changes that it made.
pub fn Referee.put_everything_back(edit self) -> List<Change> {
  if @season != :lean { return [] }
  wanted = @players_on(@maze).map(it => Change.send_off(it)) + @stones.map(it => Change.shift(it))
  var made = List<Change>()
  for change in wanted.sorted_by(it => not @wins_a_labour(it)) {
    if @change(change) is none { made.push(change) }
  }

  made
}

// Which way each guest will go next, as the page's help tells it.
pub fn Referee.ways(self) -> List<Direction?> {
  var ways = List<Direction?>(), bound_for = List<Room>()
  for guest in @guests {
    way = if guest.is_home { none } else { @way_for(guest, ways, bound_for) }
    ways.push(way)
    if not guest.is_home {
      bound_for.push(way.map(it => guest.room.next(it)) else guest.room)
    }
  }

  ways
}

// Those ahead of this guest on the list have `chosen` their ways, and are `bound_for` these rooms.
fn Referee.way_for(self, guest: Guest, chosen: [Direction?], bound_for: [Room]) -> Direction? {
  var ways = guest.ways_by_habit().filter(it => @maze.is_open(guest.room, it))
  if guest.is_alone(@step) {
    ways.retain(it => steps_ahead(@maze, guest.room, it, bound_for) is none)
  } else {
    for i, friend in @guests {
      if friend.is_home or friend.is_alone(@step) { continue }
      is_leader = i < chosen.size
      if is_leader and friend.room == guest.room { return chosen[i] }
      way = shortest(ways, it => steps_ahead(@maze, guest.room, it, [friend.room])) else continue
      return if is_leader { way } else { none }
    }
  }

  novelties = @maze.encounters.keys().filter(it => not guest.walked.has(it))
  shortest(ways, it => steps_ahead(@maze, guest.room, it, novelties))
    else shortest(ways, it => steps_ahead(@maze, guest.room, it, [@maze.exit]))
    else shortest(ways, it => guest.steps_to_new_room(it))
    else ways.first()
}

pub fn Referee.walk(edit self) {
  ways = @ways()
  for i, edit guest in @guests {
    way = ways[i] else continue
    guest.room = guest.room.next(way)
    guest.facing = way
    guest.arrived_at = @step + 1
  }

  @step += 1
  @earlier_labours += @labours_for(@maze)
  @at_last_step = @maze
  @look_around()
}

// Makes the move if it's allowed.
pub fn Referee.play(edit self, move: Move) {
  match move {
    :change(change) => _ = @change(change)
    :put_everything_back => _ = @put_everything_back()
    :walk => if not @is_over() { @walk() }
  }
}

fn Referee.look_around(edit self) {
  inside = @guests.filter(it => not it.is_home)
  for edit guest in @guests {
    if guest.is_home { continue }
    present = inside.filter(it => it.room == guest.room).map(it => it.hero)
    guest.look_around(@maze, @step)
    guest.meet(@maze.encounters.get(guest.room), present, @step)
    if guest.arrived_at == @step and @maze.encounters.get(guest.room) is some(encounter) {
      guest.note_letdowns(encounter, @step)
    }

    guest.is_home = guest.room == @maze.exit
  }
}

pub fn Referee.laurels(self) -> List<Laurel> {
  if not @is_over() or @guests.any(it => it.beats.size < 3) { return [] }
  var laurels: List<Laurel> = [:told]
  if @guests.sum(it => it.doubts.size) == 0 { laurels.push(:unsuspected) }
  if @guests.count(it => it.is_home) == @guests.size { laurels.push(:home) }
  if @season == :lean and @maze == @at_arrival { laurels.push(:tidy) }
  laurels
}
