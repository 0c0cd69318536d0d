// One person in the labyrinth: where they are, what they know and what has happened to them.
import ./grid { Direction, Room, Spot }
import ./heroes { Hero }
import ./maze { Maze }
import ./mind { Mind, Sighting }
import ./story { Scene, Story }

// For this many steps after going off alone, a hero keeps away from the others.
pub const steps_of_solitude = 3

pub data Visitor {
  story: Story,
  mind: Mind,
  room: Room,
  facing: Direction = :east,
  solitude: Int = 0,
  is_home: Bool = false,
}

pub fn Visitor.new(hero: Hero, room: Room) -> Visitor {
  Visitor { story: Story(hero), mind: Mind(hero.memory), room }
}

pub fn Visitor.hero(self) -> Hero { @story.hero }

pub fn Visitor.sees(self, maze: Maze, spot: Spot) -> Bool {
  not @is_home and maze.shows(@room, spot)
}

pub fn Visitor.has_walked(self, room: Room) -> Bool {
  @story.scenes.any(scene => scene.room == room)
}

// Whether they're willing to walk with others.
pub fn Visitor.is_sociable(self) -> Bool { not @is_home and @solitude == 0 }

// What's in the lamplight. Only the sides of the room that they stand in go on their map.
pub fn Visitor.sightings(self, maze: Maze) -> List<Sighting> {
  maze.spots()
    .filter(spot => @sees(maze, spot))
    .map(spot => Sighting { spot, look: maze.look(spot), is_inked: spot.borders(@room) })
}

// Looks around the room that they've come to, and lives through whatever is there.
pub fn Visitor.arrive(edit self, maze: Maze, take companions: List<Hero>, step: Int) {
  if @is_home { return }
  @mind.observe(@sightings(maze), step)
  played = @story.add(Scene { room: @room, encounter: maze.encounters.get(@room), companions })
  is_leaving = played is not none and played == @hero().leaves_after
  @solitude = if is_leaving { steps_of_solitude } else { max(@solitude, 1) - 1 }
  @is_home = @room == maze.exit
}
