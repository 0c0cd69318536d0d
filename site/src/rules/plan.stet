// Reads a labyrinth from a drawing of it, such as this one of four rooms:
//
//     +---+---+
//     | >   P |
//     +---+   +
//     | *     |
//     +---+---+
//
// `>` is the entrance, `*` is the exit, and a capital is a landmark. A room with a `.` is on a map
// from an earlier visit.
import ./encounters { Encounter }
import ./grid { Room }
import ./maze { Maze }

table landmark(mark: u8) -> Encounter? {
  'P'  => :pool
  'W'  => :weaver
  'H'  => :hearth
  'B'  => :bridge
  'O'  => :olive
  else => none
}

pub fn read(drawing: Str) -> Maze {
  lines = drawing.lines()
  corner = Room { x: 0, y: 0 }
  var maze = Maze {
    width: lines[0].size / 4,
    height: lines.size / 2,
    entrance: corner,
    exit: corner,
  }

  for y in 0..maze.height {
    for x in 0..maze.width {
      read_room(edit maze, Room { x, y }, lines[2 * y + 1], lines[2 * y + 2])
    }
  }

  maze
}

fn read_room(edit maze: Maze, room: Room, line: Str, line_below: Str) {
  middle = 4 * room.x + 2
  if line[middle] == '>' { maze.entrance = room }
  if line[middle] == '*' { maze.exit = room }
  if landmark(line[middle]) is some(encounter) { maze.encounters[room] = encounter }
  if room.x + 1 < maze.width and line[middle + 2] == '|' { maze.walls.add(room.passage(:east)) }
  if room.y + 1 < maze.height and line_below[middle] == '-' { maze.walls.add(room.passage(:south)) }
}

pub fn dotted_rooms(drawing: Str) -> List<Room> {
  var rooms = List<Room>()
  for row, line in drawing.lines() {
    for column, mark in line.bytes {
      if mark == '.' { rooms.push(Room { x: column / 4, y: row / 2 }) }
    }
  }

  rooms
}
