// The squared paper that a labyrinth is laid out on: its rooms, and the passages between them.

pub type Direction = north | east | south | west

// Turns clockwise by some right angles.
pub fn Direction.turned(self, quarters: Int) -> Direction {
  Direction.all[(Int(self) + quarters).floor_mod(4)]
}

// Columns count from the west, and rows from the north.
pub data Room { x: Int, y: Int }

// Rooms are named as on a street map, from A1 in the northwest corner.
pub fn Room.name(self) -> Text { "{Char(u8('A' + @x))}{@y + 1}" }

pub fn Room.named(name: Str) -> Room? {
  if name.size != 2 or name[0] is not 'A'..='Z' or name[1] is not '1'..='9' { return none }
  Room { x: Int(name[0] - 'A'), y: Int(name[1] - '1') }
}

// Whether the other room lies straight ahead in this direction, at any distance.
pub spec fn Room.faces(self, direction: Direction, other: Room) -> Bool {
  match direction {
    :north => other.x == @x and other.y < @y
    :east => other.y == @y and other.x > @x
    :south => other.x == @x and other.y > @y
    :west => other.y == @y and other.x < @x
  }
}

// Whether the other room is the very next one in this direction.
pub spec fn Room.adjoins(self, direction: Direction, other: Room) -> Bool {
  @faces(direction, other) and (other.x - @x).abs() + (other.y - @y).abs() == 1
}

pub fn Room.next(self, direction: Direction) -> Room {
  claim @adjoins(direction, result)

  match direction {
    :north => Room { x: @x, y: @y - 1 }
    :east => Room { x: @x + 1, y: @y }
    :south => Room { x: @x, y: @y + 1 }
    :west => Room { x: @x - 1, y: @y }
  }
}

// The direction in which to set out for another room in the same row or column.
pub fn Room.toward(self, other: Room) -> Direction {
  if other.y == @y {
    return if other.x > @x { :east } else { :west }
  }

  if other.y > @y { :south } else { :north }
}

pub fn Room.distance(self, other: Room) -> Int { (@x - other.x).abs() + (@y - other.y).abs() }

// A passage belongs to the room on its west or north, so that it has only one name.
pub type Side = east | south
pub data Passage { room: Room, side: Side }

// Whether the room is one of the two that the passage joins.
pub spec fn Passage.touches(self, room: Room) -> Bool {
  room == @room or @room.adjoins(if @side == :east { :east } else { :south }, room)
}

pub fn Room.passage(self, direction: Direction) -> Passage {
  claim every room: Room {
    result.touches(room) == (room == self or @adjoins(direction, room))
  }

  match direction {
    :north => Passage { room: @next(:north), side: :south }
    :east => Passage { room: self, side: :east }
    :south => Passage { room: self, side: :south }
    :west => Passage { room: @next(:west), side: :east }
  }
}

// The room on the passage's other side.
pub fn Passage.beyond(self) -> Room {
  @room.next(if @side == :east { :east } else { :south })
}

// Such as "C3-C4".
pub fn Passage.name(self) -> Text { "{@room.name()}-{@beyond().name()}" }

// Anything that can be looked at, remembered or changed.
pub type Spot = room(Room) | passage(Passage)

// Whether this is one of the room's four passages.
pub fn Spot.borders(self, room: Room) -> Bool {
  claim result == (self is :passage(passage) and passage.touches(room))

  self is :passage(passage) and (passage.room == room or passage.beyond() == room)
}
