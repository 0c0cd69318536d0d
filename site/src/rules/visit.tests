// Sight, changes and steps, in a small labyrinth. The lean limits and the press have their tests
// beside them, in visit/.
import ./plan
import ./story { Scene }

// Left to himself, Philon walks east along the top, and then back west along the bottom.
const hairpin = """
  +---+---+---+---+
  | >             |
  +---+---+---+   +
  |               |
  +   +---+---+---+
  |     P       * |
  +---+---+---+---+
  """

fn visit_by(heroes: [Hero]) -> Visit {
  maze = plan.read(hairpin)
  Visit(
    maze,
    heroes.map(hero => Visitor(hero, maze.entrance)),
    [:bones, :lion, :supper, :apple],
    14,
  )
}

fn at(x: Int, y: Int) -> Room { Room { x, y } }

fn Visit.walk_on(edit self, steps: Int) {
  for _ in 0..steps { @walk() }
}

test "nothing in sight can be changed, however far down the corridor" {
  var visit = visit_by([:philon])
  expect visit.change(:shift(at(3, 0).passage(:south))) fails :seen_by(:philon, _)
  expect visit.change(:place(:lion, at(3, 0))) fails :seen_by(:philon, _)
  visit.change(:place(:lion, at(3, 1)))
  visit.walk_on(3)
  expect visit.change(:send_off(:lion)) fails :seen_by(:philon, _)
  expect visit.change(:place(:lion, at(0, 2))) fails :seen_by(:philon, _)
}

test "a player needs a free room inside the walls, and a landmark can't be moved" {
  var visit = visit_by([:philon])
  expect visit.change(:place(:lion, at(1, 2))) fails :room_taken
  expect visit.change(:place(:lion, at(3, 2))) fails :room_taken
  expect visit.change(:place(:lion, at(4, 2))) fails :out_of_bounds
  expect visit.change(:shift(at(3, 2).passage(:east))) fails :out_of_bounds
  expect visit.change(:send_off(:pool)) fails :not_movable
}

test "there are two labours to a step, and putting something back gives its labour back" {
  var visit = visit_by([:philon])
  wall = Change.shift(at(1, 1).passage(:south))
  for change in [wall, :place(:lion, at(0, 1)), :place(:lion, at(1, 1))] { visit.change(change) }
  expect visit.change(:place(:bones, at(2, 1))) fails :no_labour_left
  visit.change(wall)
  expect (visit.labours_left(), visit.labours_spent()) == (1, 1)
  visit.walk()
  visit.change(:send_off(:lion))
  expect (visit.labours_left(), visit.labours_spent()) == (1, 2)
}

test "a room that fills up while it's remembered as empty raises a doubt" {
  var visit = visit_by([:philon])
  visit.change(:shift(at(2, 1).passage(:east)))
  visit.walk_on(4)
  visit.change(:place(:lion, at(2, 0)))
  visit.walk()
  expect visit.visitors[0].mind.doubts.map(it => (it.spot, it.believed))
    == [(:room(at(2, 0)), :empty)]
}

test "a change to the map raises no doubt until it's seen" {
  var visit = visit_by([:philon])
  visit.walk_on(4)
  visit.change(:shift(at(0, 0).passage(:east)))
  visit.walk_on(7)
  expect visit.is_everyone_home() and visit.visitors[0].mind.doubts.is_empty()
  expect visit.walk() fails :visit_over
  expect visit.change(:place(:lion, at(1, 0))) fails :visit_over
}

test "after the quarrel one friend storms off, and what either of them sees is fixed" {
  var visit = visit_by([:ianthe, :melitta])
  visit.change(:place(:supper, at(3, 1)))
  visit.change(:place(:apple, at(2, 1)))
  visit.walk_on(7)
  expect visit.visitors.map(it => it.room) == [at(0, 1), at(3, 0)]
  expect visit.change(:shift(at(0, 0).passage(:east))) fails :seen_by(:melitta, _)
  expect visit.change(:shift(at(0, 2).passage(:east))) fails :seen_by(:ianthe, _)
}

test "a guest who is drawn to something beyond the exit goes home on the way" {
  var maze = plan.read(hairpin)
  maze.exit = at(1, 0)
  maze.encounters[at(3, 0)] = :bones
  var visit = Visit(maze, [Visitor(:philon, maze.entrance)], [], 14)
  expect visit.choices()[0].reason == :curious(:bones)
  visit.walk()
  expect visit.is_everyone_home()
}

type Column = Int where 0 <= it < 4
type Row = Int where 0 <= it < 3
type Meddling = wall(Column, Row, Direction) | put(Encounter, Column, Row) | steps(Column)

// Makes the host's move if it's allowed, and returns the spots that it changed.
fn meddle(edit visit: Visit, meddling: Meddling) -> List<Spot> {
  earlier = visit.maze
  _ = match meddling {
    :wall(x, y, side) => visit.change(:shift(at(x, y).passage(side)))
    :put(encounter, x, y) => visit.change(:place(encounter, at(x, y)))
    :steps(count) => visit.walk_on(count)
  } catch _ {}

  earlier.spots().filter(spot => earlier.look(spot) != visit.maze.look(spot))
}

test "visitors only doubt what the host has changed" (moves: List<Meddling>) {
  var visit = visit_by([:ianthe, :melitta]), changed = List<Spot>()
  for move in moves { changed.append(meddle(edit visit, move)) }
  while not visit.is_over() { visit.walk() }
  for visitor in visit.visitors {
    expect visitor.mind.doubts.all(doubt => changed.has(doubt.spot))
  }
}

test "visitors use open doorways, and unseen changes don't sway them" (moves: List<Meddling>) {
  var visit = visit_by([:ianthe, :melitta])
  for move in moves {
    intended = visit.choices()
    _ = meddle(edit visit, move)
    if move is not :steps(_) { expect visit.choices() == intended }
    for i, choice in visit.choices() {
      if choice.direction is some(way) { expect visit.maze.is_open(visit.visitors[i].room, way) }
    }
  }
}

test "a guest who has gone home is no witness, but one who leaves at the same step is" {
  var maze = plan.read(hairpin)
  maze.encounters.clear()
  maze.walls.swap_remove(maze.exit.passage(:north))
  is_ahead = each(true, false)

  // Kreon has had his setup and his test, and only needs Chloe to find him.
  var kreon = Visitor(:kreon, at(2, 2))
  for encounter in [Encounter.hoard, :lamb] {
    _ = kreon.story.add(Scene { room: at(0, 0), encounter })
  }

  chloe = Visitor(:chloe, if is_ahead { maze.exit } else { at(3, 1) })
  var visit = Visit(maze, [chloe, kreon], [], 14)
  visit.walk()
  expect visit.is_everyone_home()
  expect visit.visitors[1].story.has_turned() == not is_ahead
}
