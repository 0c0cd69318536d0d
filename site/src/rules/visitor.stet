// One person in the labyrinth: where they are, what they know and what has happened to them.
import ./grid { Direction, Room, Spot }
import ./heroes { Hero }
import ./maze { Maze }
import ./mind { Mind, Sighting }
import ./story { Scene, Story }

// For this many steps after going off alone, a hero keeps away from the others.
pub const steps_of_solitude = 3

pub data Visitor {
  story: Story,
  mind: Mind,
  room: Room,
  facing: Direction = :east,
  solitude: Int = 0,
  is_home: Bool = false,
}

pub fn Visitor.new(hero: Hero, room: Room) -> Visitor {
  Visitor { story: Story(hero), mind: Mind(hero.memory), room }
}

// Gives the visitor a true map of these rooms, as if from an earlier visit.
pub fn Visitor.bring_map(edit self, maze: Maze, rooms: [Room]) {
  sides = maze.spots().filter(spot => rooms.any(room => spot.borders(room)))
  @mind.observe(sides.map(spot => Sighting { spot, look: maze.look(spot), is_inked: true }), 0)
}

pub fn Visitor.hero(self) -> Hero { @story.hero }

pub fn Visitor.sees(self, maze: Maze, spot: Spot) -> Bool {
  claim result == (not @is_home and maze.is_lit(@room, spot))

  not @is_home and maze.shows(@room, spot)
}

pub fn Visitor.has_walked(self, room: Room) -> Bool {
  @story.scenes.any(scene => scene.room == room)
}

// Whether they're willing to walk with others.
pub fn Visitor.is_sociable(self) -> Bool { not @is_home and @solitude == 0 }

// What's in the lamplight. Only the sides of the room that they stand in go on their map.
pub fn Visitor.sightings(self, maze: Maze) -> List<Sighting> {
  maze.spots()
    .filter(spot => @sees(maze, spot))
    .map(spot => Sighting { spot, look: maze.look(spot), is_inked: spot.borders(@room) })
}

// Whether each doubt that the visitor has gained since their mind was `earlier` is about a spot in
// their sight, which really differs from what their own map or unfaded memory had there.
pub spec fn doubts_are_fair(earlier: Mind, visitor: Visitor, maze: Maze, step: Int) -> Bool {
  doubts = visitor.mind.doubts
  doubts.size >= earlier.doubts.size and every i in earlier.doubts.size..doubts.size {
    spot = doubts[i].spot
    maze.shows(visitor.room, spot)
      and earlier.notes.get(spot) is some(note)
      and (note.is_inked or step <= note.step + earlier.span)
      and note.look != maze.look(spot)
  }
}

// Looks around the room that they've come to, and lives through whatever is there.
pub fn Visitor.arrive(edit self, maze: Maze, take companions: List<Hero>, step: Int) {
  claim doubts_are_fair(old @mind, self, maze, step)

  // A map or a memory only ever takes in what its owner can really see.
  claim every spot, note in @mind.notes {
    (old @mind).notes.get(spot) == note
      or (maze.shows(@room, spot) and note.look == maze.look(spot) and note.step == step)
  }

  // The story gets the room that they're really in, and what's really there.
  claim old @is_home
    or @story.scenes
      == old @story.scenes
        + [Scene { room: @room, encounter: maze.encounters.get(@room), companions: old companions }]

  if @is_home { return }
  @mind.observe(@sightings(maze), step)
  played = @story.add(Scene { room: @room, encounter: maze.encounters.get(@room), companions })
  is_leaving = played is not none and played == @hero().leaves_after
  @solitude = if is_leaving { steps_of_solitude } else { max(@solitude, 1) - 1 }
  @is_home = @room == maze.exit
}
