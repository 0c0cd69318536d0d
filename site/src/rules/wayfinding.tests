import ./plan

const crossroads = """
  +---+---+---+---+
  |   |   |     * |
  +   +   +---+---+
  |     >         |
  +---+   +---+---+
  |               |
  +---+---+---+---+
  """

fn standing(hero: Hero, maze: Maze, x: Int, y: Int) -> Visitor {
  var visitor = Visitor(hero, Room { x, y })
  visitor.arrive(maze, [], 0)
  visitor
}

fn ways_of(maze: Maze, party: [Visitor]) -> List<Direction?> {
  choose_all(maze, party).map(choice => choice.direction)
}

test "at a fork, each hero goes by habit" {
  maze = plan.read(crossroads)
  expect ways_of(maze, [standing(:ianthe, maze, 1, 1)]) == [some(:north)]
  expect ways_of(maze, [standing(:kallisto, maze, 1, 1)]) == [some(:east)]
  expect ways_of(maze, [standing(:philon, maze, 1, 1)]) == [some(:south)]
}

test "daylight beats habit, and the nearest encounter beats daylight" {
  var maze = plan.read(crossroads)
  maze.exit = Room { x: 1, y: 0 }
  philon = standing(:philon, maze, 1, 1)
  expect choose_all(maze, [philon]) == [Choice { direction: :north, reason: :daylight }]
  maze.encounters[Room { x: 3, y: 1 }] = :lion
  expect choose_all(maze, [philon]) == [Choice { direction: :east, reason: :curious(:lion) }]
  maze.encounters[Room { x: 0, y: 1 }] = :poet
  expect choose_all(maze, [philon]) == [Choice { direction: :west, reason: :curious(:poet) }]
}

test "from a dead end, the map leads back to the nearest room that hasn't been walked" {
  maze = plan.read(crossroads)
  var philon = standing(:philon, maze, 1, 1)
  for step, x in [2, 3, 2] {
    philon.room = Room { x, y: 1 }
    philon.arrive(maze, [], step + 1)
  }

  expect choose_all(maze, [philon]) == [Choice { direction: :west, reason: :exploring }]
}

test "a player in a room that they've walked doesn't draw them back" {
  var maze = plan.read(crossroads)
  var philon = standing(:philon, maze, 1, 1)
  philon.room = Room { x: 2, y: 1 }
  philon.arrive(maze, [], 1)
  maze.encounters[maze.entrance] = :bones
  expect choose_all(maze, [philon]) == [Choice { direction: :east, reason: :exploring }]
}

test "friends follow the first of them, unless they want to be alone" {
  maze = plan.read(crossroads)
  var party = [standing(:ianthe, maze, 1, 1), standing(:chloe, maze, 1, 1)]
  expect choose_all(maze, party)[1] == Choice { direction: :north, reason: :following(:ianthe) }
  party[1].solitude = 1
  expect ways_of(maze, party) == [some(:north), some(:east)]
}

test "when friends catch sight of each other, the leader waits and the other comes" {
  maze = plan.read(crossroads)
  expect ways_of(maze, [standing(:ianthe, maze, 0, 1), standing(:melitta, maze, 3, 1)])
    == [none, some(:west)]
}

test "someone who is walled in stays put" {
  var maze = plan.read(crossroads)
  for way in Direction.all { maze.walls.add(maze.entrance.passage(way)) }
  expect choose_all(maze, [standing(:philon, maze, 1, 1)])
    == [Choice { direction: none, reason: :pacing }]
}

// As long as the longest row of a real labyrinth, with a side room that habit would turn into.
const gallery = """
  +---+---+---+---+---+---+---+
  | >                         |
  +   +---+---+---+---+---+---+
  |                         * |
  +---+---+---+---+---+---+---+
  """

test "a friend, an encounter and daylight each draw a guest from the far end of a corridor" {
  var maze = plan.read(gallery)
  far_end = Room { x: 6, y: 0 }
  kreon = standing(:kreon, maze, 0, 0)
  expect ways_of(maze, [kreon]) == [some(:south)]
  expect choose_all(maze, [standing(:chloe, maze, 6, 0), kreon])[1]
    == Choice { direction: :east, reason: :rejoining(:chloe) }
  maze.exit = far_end
  expect choose_all(maze, [kreon]) == [Choice { direction: :east, reason: :daylight }]
  maze.encounters[Room { x: 5, y: 0 }] = :lamb
  expect choose_all(maze, [kreon]) == [Choice { direction: :east, reason: :curious(:lamb) }]
}

test "a friend who has gone home is neither sought nor avoided" {
  maze = plan.read(gallery)
  var party = [standing(:chloe, maze, 6, 1), standing(:kreon, maze, 3, 1)]
  party[1].solitude = each(0, 2)
  expect choose_all(maze, party) == [
    Choice { direction: none, reason: :at_home },
    Choice { direction: :east, reason: :daylight },
  ]
}
