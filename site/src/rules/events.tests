import ./grid { Direction }
import ./meddling { drawn_ending }
import ./parties { Party }
import ./staging { visit_after }

fn route(visit: Visit) -> Text {
  Forecast.of(visit).trails.flat_map(it => it.rooms).map(it => it.name()).join(" ")
}

fn outline(events: [Event]) -> List<(Int, Text, Happening)> {
  events.map(event => (event.step, event.room.name(), event.happening))
}

test "the forecast follows the party from where it stands, and answers to a shifted wall" {
  expect route(visit_after(:coward, :ordinary, "")) == "A2 B2 C2 C3 C4"
  expect route(visit_after(:coward, :ordinary, "C3-C4 1:")) == "B2 C2 C3 B3 A3 A4 B4 C4"
  expect route(visit_after(:coward, :ordinary, "4:")) == ""
}

test "the forecast stops after eight steps" {
  expect route(Party.champion.arrive()) == "A3 B3 B4 C4 C3 C2 B2 B1 A1"
}

test "what has happened and what's to come are kept apart" {
  visit = visit_after(:coward, :ordinary, "bones@C3 poet@B3 1: lion@A4 3:")
  expect outline(events_of(visit)) == [(3, "C3", :played(:setup))]
  expect outline(Forecast.of(visit).events)
    == [(4, "B3", :spoiled(:witness, :too_soon)), (6, "A4", :played(:test)), (8, "C4", :got_home)]
}

test "a doubt is foreseen before it's raised" {
  visit = visit_after(:coward, :ordinary, "bones@C3 lion@B3 1: poet@A4 6: C2-C3")
  expect not events_of(visit).any(event => event.happening is :doubted(_))
  expect Forecast.of(visit).events.any(event => event.step == 8 and event.happening is :doubted(_))
}

test "the events are in order, and have every doubt, beat and homecoming once" (seed: u32) {
  visit = drawn_ending(each(Party.all), seed)
  events = events_of(visit)
  expect every i in 1..events.size { events[i - 1].step <= events[i].step }
  for visitor in visit.visitors {
    own = events.filter(it => it.hero == visitor.hero())
    expect own.filter(it => it.happening is :doubted(_)).map(it => (it.step, it.happening))
      == visitor.mind.doubts.map(it => (it.step, Happening.doubted(it)))
    expect own.filter(it => it.happening is :played(_)).map(it => it.step)
      == Beat.all.filter_map(it => visitor.story.step_of(it))
    expect own.count(it => it.happening == :got_home) == if visitor.is_home { 1 } else { 0 }
  }
}

test "an encounter that comes too soon is told of once, however long they stand there" {
  var maze = Party.coward.arrive().maze
  for way in Direction.all { maze.walls.add(maze.entrance.passage(way)) }
  maze.encounters[maze.entrance] = :lion
  visit = Visit(maze, [Visitor(:philon, maze.entrance)], [], 3).after([:walk, :walk, :walk])
  expect outline(events_of(visit)) == [(0, "A2", :spoiled(:test, :too_soon))]
}

test "so is one in the wrong company" {
  var maze = Party.friends.arrive().maze
  for way in Direction.all { maze.walls.add(maze.entrance.passage(way)) }
  maze.encounters[maze.entrance] = :supper
  visit = Visit(maze, [Visitor(:ianthe, maze.entrance)], [], 3).after([:walk, :walk, :walk])
  expect outline(events_of(visit)) == [(0, "A1", :spoiled(:setup, :without(:melitta)))]
}
