// The labyrinth as it really is, and what can be seen of it from a room.
import ./encounters { Encounter }
import ./grid { Direction, Passage, Room, Spot }

// What a spot looks like. A passage is a wall or a doorway, and a room is empty or holds something.
pub type Look = wall | doorway | empty | holds(Encounter)

pub data Maze {
  width: Int,
  height: Int,
  entrance: Room,
  exit: Room,
  walls: Set<Passage> = Set(),
  encounters: Map<Room, Encounter> = Map(),
}

pub fn Maze.has_room(self, room: Room) -> Bool { 0 <= room.x < @width and 0 <= room.y < @height }

// The outer wall has no passages in it.
pub fn Maze.has_passage(self, passage: Passage) -> Bool {
  @has_room(passage.room) and @has_room(passage.beyond())
}

pub fn Maze.is_open(self, room: Room, direction: Direction) -> Bool {
  passage = room.passage(direction)
  @has_passage(passage) and not @walls.has(passage)
}

pub fn Maze.look(self, spot: Spot) -> Look {
  match spot {
    :passage(passage) => if @walls.has(passage) { :wall } else { :doorway }
    :room(room) => if @encounters.get(room) is some(encounter) { :holds(encounter) } else { :empty }
  }
}

pub fn Maze.room_of(self, encounter: Encounter) -> Room? {
  claim if result is some(room) { @encounters.get(room) == encounter }

  for room, other in @encounters {
    if other == encounter { return room }
  }

  none
}

// Every room and passage, in reading order.
pub fn Maze.spots(self) -> List<Spot> {
  var spots = List<Spot>()
  for y in 0..@height {
    for x in 0..@width {
      room = Room { x, y }
      spots.push(:room(room))
      if x + 1 < @width { spots.push(:passage(room.passage(:east))) }
      if y + 1 < @height { spots.push(:passage(room.passage(:south))) }
    }
  }

  spots
}

// Whether the rooms share a row or a column, with no wall between them.
pub fn Maze.is_in_line(self, from: Room, to: Room) -> Bool {
  if from.y == to.y {
    for x in min(from.x, to.x)..max(from.x, to.x) {
      if @walls.has(Passage { room: Room { x, y: from.y }, side: :east }) { return false }
    }

    return true
  }

  if from.x != to.x { return false }
  for y in min(from.y, to.y)..max(from.y, to.y) {
    if @walls.has(Passage { room: Room { x: from.x, y }, side: :south }) { return false }
  }

  true
}

// A lamp shines down every straight corridor, and shows all four sides of each room that it
// reaches.
pub fn Maze.shows(self, from: Room, spot: Spot) -> Bool {
  match spot {
    :room(room) => @is_in_line(from, room)
    :passage(passage) => @has_passage(passage)
      and (@is_in_line(from, passage.room) or @is_in_line(from, passage.beyond()))
  }
}
