// Where things go in a drawing of the labyrinth. A room is 100 units across.
import ../rules/grid { Passage, Room }
import ../rules/maze { Maze }

pub const room_size = 100

pub data Point { x: Int, y: Int }

pub fn center(room: Room) -> Point {
  Point { x: room.x * room_size + room_size / 2, y: room.y * room_size + room_size / 2 }
}

pub fn Point.plus(self, x: Int, y: Int) -> Point { Point { x: @x + x, y: @y + y } }

pub fn Point.translation(self) -> Text { "translate({@x} {@y})" }

// A passage is drawn lying along the x axis, and this puts it in its place.
pub fn placement(passage: Passage) -> Text {
  middle = center(passage.room)
  match passage.side {
    :east => "{middle.plus(room_size / 2, 0).translation()} rotate(90)"
    :south => middle.plus(0, room_size / 2).translation()
  }
}

pub fn view_box(maze: Maze, margin: Int) -> Text {
  "{-margin} {-margin} {maze.width * room_size + 2 * margin} {maze.height * room_size + 2 * margin}"
}

// The points of a line through these rooms. It keeps `lane` units to the right of the middle, so
// that the way into a dead end doesn't hide the way back out.
pub fn trail_points(rooms: [Room], lane: Int) -> Text {
  var points = List<Point>()
  for i in 1..rooms.size {
    (from, to) = (rooms[i - 1], rooms[i])
    (dx, dy) = (to.x - from.x, to.y - from.y)
    points.push(center(from).plus(dx * 24 - dy * lane, dy * 24 + dx * lane))
    points.push(center(to).plus(-dx * 24 - dy * lane, -dy * 24 + dx * lane))
  }

  points.map(point => "{point.x},{point.y}").join(" ")
}

test "a trail out and back keeps to the right each way" {
  (start, end) = (Room { x: 0, y: 0 }, Room { x: 1, y: 0 })
  expect trail_points([start, end, start], 10) == "74,60 126,60 126,40 74,40"
}
