import ./plan
import ./referee { lit_by_walking }

const drawing = """
  +---+---+---+
  | >     | P |
  +   +---+   +
  |     *     |
  +---+---+---+
  """

test "a drawing gives the walls, the doors and the landmarks" {
  maze = plan.read(drawing)
  expect (maze.width, maze.height, maze.walls.size) == (3, 2, 2)
  expect (maze.entrance, maze.exit) == (Room { x: 0, y: 0 }, Room { x: 1, y: 1 })
  expect maze.room_of(:pool) == Room { x: 2, y: 0 }
  expect Direction.all.filter(way => maze.is_open(maze.entrance, way)) == [:east, :south]
  expect Direction.all.filter(way => maze.is_open(maze.exit, way)) == [:east, :west]
  expect maze.spots().size == 6 + 7
}

test "a lamp shows the sides of the rooms in line with it, and nothing round a corner" {
  maze = plan.read(drawing)
  expect maze.shows(maze.entrance, :passage(Room { x: 1, y: 0 }.passage(:east)))
  expect maze.shows(maze.entrance, :passage(maze.exit.passage(:west)))
  expect not maze.shows(maze.entrance, :passage(maze.exit.passage(:east)))
  expect not maze.shows(maze.entrance, :room(maze.exit))
  expect not maze.shows(maze.entrance, :room(Room { x: 2, y: 0 }))
}

// The largest real labyrinth is 7 by 5.
type Small = Int where 0 <= it < 8

test "sight matches a walk down each corridor" (
  walls: List<(Small, Small, Direction)>,
  x: Small,
  y: Small,
) {
  from = Room { x, y }
  var maze = Maze { width: 8, height: 8, entrance: from, exit: from }
  for (column, row, side) in walls { maze.walls.add(Room { x: column, y: row }.passage(side)) }
  lit = lit_by_walking(maze, from)
  for spot in maze.spots() { expect maze.shows(from, spot) == lit.has(spot) }
}

test "a lamp reaches the far end of a long corridor, whichever way it runs" {
  (way, length) = (each(Direction.all), each(1, 4, 6, 40))
  middle = Room { x: 50, y: 50 }
  var maze = Maze { width: 100, height: 100, entrance: middle, exit: middle }, end = middle
  for _ in 0..length { end = end.next(way) }
  maze.walls.add(end.passage(way))
  expect maze.shows(middle, :room(end)) and not maze.shows(middle, :room(end.next(way)))
  for side in Direction.all { expect maze.shows(middle, :passage(end.passage(side))) }
  expect not maze.shows(middle, :passage(end.next(way).passage(way)))
}
