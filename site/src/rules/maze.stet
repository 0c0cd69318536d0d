// The labyrinth as it really is, and what can be seen of it from a room.
import ./encounters { Encounter }
import ./grid { Direction, Passage, Room, Spot }

// What a spot looks like. A passage is a wall or a doorway, and a room is empty or holds something.
pub type Look = wall | doorway | empty | holds(Encounter)

pub data Maze {
  width: Int,
  height: Int,
  entrance: Room,
  exit: Room,
  walls: Set<Passage> = Set(),
  encounters: Map<Room, Encounter> = Map(),
}

pub fn Maze.has_room(self, room: Room) -> Bool { 0 <= room.x < @width and 0 <= room.y < @height }

// The outer wall has no passages in it.
pub fn Maze.has_passage(self, passage: Passage) -> Bool {
  @has_room(passage.room) and @has_room(passage.beyond())
}

pub fn Maze.is_open(self, room: Room, direction: Direction) -> Bool {
  claim result
    == (@has_room(room)
      and @has_room(room.next(direction))
      and not @walls.has(room.passage(direction)))

  passage = room.passage(direction)
  @has_passage(passage) and not @walls.has(passage)
}

pub fn Maze.look(self, spot: Spot) -> Look {
  // Most claims say what's really there by calling this, so any two states have to look different.
  claim (result == :wall) == (spot is :passage(passage) and @walls.has(passage))
  claim (result is :wall | :doorway) == (spot is :passage(_))
  claim every encounter: Encounter {
    (result == :holds(encounter)) == (spot is :room(room) and @encounters.get(room) == encounter)
  }

  match spot {
    :passage(passage) => if @walls.has(passage) { :wall } else { :doorway }
    :room(room) => if @encounters.get(room) is some(encounter) { :holds(encounter) } else { :empty }
  }
}

pub fn Maze.room_of(self, encounter: Encounter) -> Room? {
  claim if result is some(room) { @encounters.get(room) == encounter }
  claim if result is none {
    every _, other in @encounters { other != encounter }
  }

  for room, other in @encounters {
    if other == encounter { return room }
  }

  none
}

// One of the company who is on, and where. A landmark isn't a player.
pub fn Maze.player_on(self) -> (Encounter, Room)? {
  claim (result is none) == every _, encounter in @encounters { encounter.is_landmark }
  claim if result is some((player, room)) {
    @encounters.get(room) == player and not player.is_landmark
  }

  for room, encounter in @encounters {
    if not encounter.is_landmark { return (encounter, room) }
  }

  none
}

// Whether the spot is a room or a passage inside the outer wall.
pub spec fn Maze.has_spot(self, spot: Spot) -> Bool {
  match spot {
    :room(room) => 0 <= room.x < @width and 0 <= room.y < @height
    :passage(Passage { room, side: :east }) => 0 <= room.x < @width - 1 and 0 <= room.y < @height
    :passage(Passage { room, side: :south }) => 0 <= room.x < @width and 0 <= room.y < @height - 1
  }
}

// Whether a spot is read before those of the room at x and y.
spec fn comes_before(spot: Spot, x: Int, y: Int) -> Bool {
  room = match spot {
    :room(room) => room
    :passage(passage) => passage.room
  }

  room.y < y or (room.y == y and room.x < x)
}

// Every room and passage once, in reading order.
pub fn Maze.spots(self) -> List<Spot> {
  claim every spot: Spot { result.has(spot) == @has_spot(spot) }
  claim result.all_distinct(it => it)

  var spots = List<Spot>()
  for y in 0..@height {
    for x in 0..@width {
      invariant every spot: Spot {
        spots.has(spot) == (@has_spot(spot) and comes_before(spot, x, y))
      }

      invariant spots.all_distinct(it => it)

      room = Room { x, y }
      spots.push(:room(room))
      if x + 1 < @width { spots.push(:passage(room.passage(:east))) }
      if y + 1 < @height { spots.push(:passage(room.passage(:south))) }
    }
  }

  spots
}

// Whether one could walk from one room to the other without turning or meeting a wall. The claims
// about sight rest on this and on `is_lit`, so keep both apart from the code that they judge.
pub spec fn Maze.is_down_corridor(self, from: Room, to: Room) -> Bool {
  from == to
    or @is_clear(from, :north, to)
    or @is_clear(from, :east, to)
    or @is_clear(from, :south, to)
    or @is_clear(from, :west, to)
}

spec fn Maze.is_clear(self, from: Room, way: Direction, to: Room) -> Bool {
  from.faces(way, to) and every room: Room {
    if (room == from or from.faces(way, room)) and room.faces(way, to) {
      not @walls.has(room.passage(way))
    }
  }
}

// A room is lit from anywhere down a corridor, and a passage is lit if a room beside it is.
pub spec fn Maze.is_lit(self, from: Room, spot: Spot) -> Bool {
  match spot {
    :room(room) => @is_down_corridor(from, room)
    :passage(passage) => @has_spot(spot)
      and (@is_down_corridor(from, passage.room) or @is_down_corridor(from, passage.beyond()))
  }
}

// Whether the rooms share a row or a column, with no wall between them.
pub fn Maze.is_in_line(self, from: Room, to: Room) -> Bool {
  claim result == @is_down_corridor(from, to)

  if from.y == to.y {
    for x in min(from.x, to.x)..max(from.x, to.x) {
      invariant every room: Room {
        if room.y == from.y and min(from.x, to.x) <= room.x < x {
          not @walls.has(Passage { room, side: :east })
        }
      }

      // Looking the other way, it's the same passage.
      prove Room { x: x + 1, y: from.y }.passage(:west)
        == Passage { room: Room { x, y: from.y }, side: :east }
      if @walls.has(Passage { room: Room { x, y: from.y }, side: :east }) { return false }
    }

    return true
  }

  if from.x != to.x { return false }
  for y in min(from.y, to.y)..max(from.y, to.y) {
    invariant every room: Room {
      if room.x == from.x and min(from.y, to.y) <= room.y < y {
        not @walls.has(Passage { room, side: :south })
      }
    }

    prove Room { x: from.x, y: y + 1 }.passage(:north)
      == Passage { room: Room { x: from.x, y }, side: :south }
    if @walls.has(Passage { room: Room { x: from.x, y }, side: :south }) { return false }
  }

  true
}

// A lamp shines down every straight corridor, and shows all four sides of each room that it
// reaches.
pub fn Maze.shows(self, from: Room, spot: Spot) -> Bool {
  claim result == @is_lit(from, spot)

  match spot {
    :room(room) => @is_in_line(from, room)
    :passage(passage) => @has_passage(passage)
      and (@is_in_line(from, passage.room) or @is_in_line(from, passage.beyond()))
  }
}
