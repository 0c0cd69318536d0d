// How visitors choose their own turns. They go by what they can see and by their maps, and never by
// what the labyrinth is really like out of sight.
import ./encounters { Encounter }
import ./grid { Direction, Room }
import ./heroes { Hero }
import ./maze { Maze }
import ./visitor { Visitor }

pub type Reason =
  | following(Hero)
  | waiting_for(Hero)
  | rejoining(Hero)
  | curious(Encounter)
  | daylight
  | exploring
  | pacing
  | at_home

// A visitor with no direction stays where they are.
pub data Choice { direction: Direction?, reason: Reason }

pub spec fn are_inside(maze: Maze, party: [Visitor]) -> Bool {
  every visitor in party { maze.has_room(visitor.room) }
}

// Whether each choice so far is to stay put, or to take an open doorway.
spec fn are_possible(maze: Maze, party: [Visitor], choices: [Choice]) -> Bool {
  choices.size <= party.size and every i, choice in choices {
    if choice.direction is some(way) { maze.is_open(party[i].room, way) }
  }
}

// Everyone's next step, in the party's order. Whoever is first in a room leads the others there.
pub fn choose_all(maze: Maze, party: [Visitor]) -> List<Choice> {
  claim result.size == party.size
  claim every i, visitor in party {
    if visitor.is_home { result[i].direction is none }
  }

  claim if are_inside(maze, party) { are_possible(maze, party, result) }

  var choices = List<Choice>()
  for visitor in party { choices.push(choose(maze, visitor, party, choices)) }

  choices
}

// `earlier` has the choices of those ahead of this visitor in the party.
fn choose(maze: Maze, visitor: Visitor, party: [Visitor], earlier: [Choice]) -> Choice {
  claim if visitor.is_home { result.direction is none }
  claim if maze.has_room(visitor.room)
      and are_inside(maze, party)
      and are_possible(maze, party, earlier) {
    if result.direction is some(way) { maze.is_open(visitor.room, way) }
  }

  if visitor.is_home { return Choice { direction: none, reason: :at_home } }
  if visitor.is_sociable() {
    if keep_together(maze, visitor, party, earlier) is some(choice) { return choice }
  }

  var ways = visitor.hero().habit.turns.map(turn => visitor.facing.turned(turn))
  ways.retain(way => maze.is_open(visitor.room, way))
  if not visitor.is_sociable() {
    ways.retain(
      way => not corridor(maze, visitor.room, way).any(it => is_taken(it, party, earlier))
    )
  }

  go_by_sight(maze, visitor, ways)
    else go_by_map(visitor, ways)
    else Choice { direction: ways.first(), reason: :pacing }
}

// When two who are apart catch sight of each other, the one who leads waits and the other comes.
fn keep_together(maze: Maze, visitor: Visitor, party: [Visitor], earlier: [Choice]) -> Choice? {
  claim if maze.has_room(visitor.room)
      and are_inside(maze, party)
      and are_possible(maze, party, earlier) {
    if result?.direction is some(way) { maze.is_open(visitor.room, way) }
  }

  for i, choice in earlier {
    leader = party[i]
    if leader.is_sociable() and leader.room == visitor.room {
      return Choice { direction: choice.direction, reason: :following(leader.hero()) }
    }
  }

  at = try party.find_where(other => {
    other.is_sociable() and other.room != visitor.room and maze.is_in_line(visitor.room, other.room)
  })

  friend = party[at]
  if at > earlier.size {
    return Choice { direction: none, reason: :waiting_for(friend.hero()) }
  }

  Choice { direction: visitor.room.toward(friend.room), reason: :rejoining(friend.hero()) }
}

// Whether someone has already chosen to be in this room.
fn is_taken(room: Room, party: [Visitor], earlier: [Choice]) -> Bool {
  for i, choice in earlier {
    from = party[i].room
    if not party[i].is_home and (choice.direction.map(way => from.next(way)) else from) == room {
      return true
    }
  }

  false
}

// The nearest encounter in a room that they haven't been to draws them, and failing that, daylight.
fn go_by_sight(maze: Maze, visitor: Visitor, ways: [Direction]) -> Choice? {
  claim if result?.direction is some(way) { ways.has(way) }

  in_sight = ways.flat_map(way => corridor(maze, visitor.room, way))
  curiosities = in_sight.filter(room => maze.encounters.has(room) and not visitor.has_walked(room))
  if curiosities.min_by(room => room.distance(visitor.room)) is some(room) {
    encounter = try maze.encounters.get(room)
    return Choice { direction: visitor.room.toward(room), reason: :curious(encounter) }
  }

  if not in_sight.has(maze.exit) { return none }
  Choice { direction: visitor.room.toward(maze.exit), reason: :daylight }
}

// The rooms straight ahead, up to the first wall.
fn corridor(maze: Maze, from: Room, direction: Direction) -> List<Room> {
  claim every room in result { from.faces(direction, room) }

  var rooms = List<Room>(), room = from
  while maze.is_open(room, direction) {
    invariant room == from or from.faces(direction, room)

    room = room.next(direction)
    rooms.push(room)
  }

  rooms
}

// Heads for the nearest room that they haven't walked, by the doorways on their map. The search
// tries `ways` in order, so habit settles a tie.
fn go_by_map(visitor: Visitor, ways: [Direction]) -> Choice? {
  claim if result?.direction is some(way) { ways.has(way) }

  var reached = Set.of([visitor.room]), frontier = Deque<(Room, Direction)>()
  for way in ways { frontier.push_back((visitor.room.next(way), way)) }

  while frontier.pop_front() is some((room, first_way)) {
    invariant every it in frontier { ways.has(it.1) }

    if reached.has(room) { continue }
    if not visitor.has_walked(room) { return Choice { direction: first_way, reason: :exploring } }
    reached.add(room)
    for way in Direction.all {
      if visitor.mind.notes.get(:passage(room.passage(way)))?.look == :doorway {
        frontier.push_back((room.next(way), first_way))
      }
    }
  }

  none
}
