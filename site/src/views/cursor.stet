// Moving about the labyrinth by the arrow keys, from a room to a passage to the next room.
import ../rules/grid { Direction, Spot }
import ../rules/maze { Maze }

pub table direction_of(key: Str) -> Direction? {
  "ArrowUp"    => :north
  "ArrowRight" => :east
  "ArrowDown"  => :south
  "ArrowLeft"  => :west
  else         => none
}

// Across a passage is a room, and along it is the next passage in line. The outer wall stops both.
pub fn next_spot(maze: Maze, from: Spot, direction: Direction) -> Spot {
  to = match from {
    :room(room) => Spot.passage(room.passage(direction))
    :passage(passage) => {
      across = passage.room.toward(passage.beyond())
      if direction == across { return :room(passage.beyond()) }
      if direction == across.turned(2) { return :room(passage.room) }
      Spot.passage(passage.room.next(direction).passage(across))
    }
  }

  if maze.spots().has(to) { to } else { from }
}

pub fn id_of(spot: Spot) -> HtmlName {
  match spot {
    :room(room) => "room-{room.x}-{room.y}"
    :passage(passage) => "passage-{passage.room.x}-{passage.room.y}-{passage.side.name}"
  }
}
