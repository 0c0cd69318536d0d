// One person in the labyrinth: where they are, what they know and what has happened to them.
import ./grid { Direction, Room, Spot }
import ./heroes { Hero }
import ./maze { Maze }
import ./mind { Mind, Note, Sighting }
import ./story { Scene, Story }

// For this many steps after going off alone, a hero keeps away from the others.
pub const steps_of_solitude = 3

pub data Visitor {
  story: Story,
  mind: Mind,
  room: Room,
  facing: Direction = :east,
  solitude: Int = 0,
  is_home: Bool = false,
}

pub fn Visitor.new(hero: Hero, room: Room) -> Visitor {
  Visitor { story: Story(hero), mind: Mind(hero.memory), room }
}

// Whether all that's on the map or in the memory is really so.
pub spec fn is_right(mind: Mind, maze: Maze) -> Bool {
  every spot, note in mind.notes { note.look == maze.look(spot) }
}

// Gives the visitor a true map of these rooms, as if from an earlier visit.
pub fn Visitor.bring_map(edit self, maze: Maze, rooms: [Room]) {
  claim if is_right(old @mind, maze) { is_right(@mind, maze) and @mind.doubts == old @mind.doubts }

  sides = maze.spots().filter(spot => rooms.any(room => spot.borders(room)))
  @mind.observe(sides.map(spot => Sighting { spot, look: maze.look(spot), is_inked: true }), 0)
}

pub fn Visitor.hero(self) -> Hero { @story.hero }

pub fn Visitor.sees(self, maze: Maze, spot: Spot) -> Bool {
  claim result == (not @is_home and maze.is_lit(@room, spot))

  not @is_home and maze.shows(@room, spot)
}

pub fn Visitor.has_walked(self, room: Room) -> Bool {
  @story.scenes.any(scene => scene.room == room)
}

// Whether they're willing to walk with others.
pub fn Visitor.is_sociable(self) -> Bool { not @is_home and @solitude == 0 }

// What's in the lamplight. Only the sides of the room that they stand in go on their map.
pub fn Visitor.sightings(self, maze: Maze) -> List<Sighting> {
  claim result.all_distinct(it => it.spot)
  claim every it in result {
    is_in_view(maze, @room, it.spot)
      and it.look == maze.look(it.spot)
      and it.is_inked == (it.spot is :passage(passage) and passage.touches(@room))
  }

  claim every spot: Spot {
    if not @is_home and is_in_view(maze, @room, spot) { result.any(it => it.spot == spot) }
  }

  maze.spots()
    .filter(spot => @sees(maze, spot))
    .map(spot => Sighting { spot, look: maze.look(spot), is_inked: spot.borders(@room) })
}

// Whether there's such a spot in the labyrinth, and a lamp in this room shows it.
pub spec fn is_in_view(maze: Maze, from: Room, spot: Spot) -> Bool {
  maze.has_spot(spot) and maze.is_lit(from, spot)
}

// Whether the visitor has kept the doubts that they had `earlier`, and has gained one for each
// contradiction in view and for nothing else.
pub spec fn doubts_are_fair(earlier: Mind, visitor: Visitor, maze: Maze, step: Int) -> Bool {
  doubts = visitor.mind.doubts
  if doubts.size < earlier.doubts.size { return false }
  raised = doubts[earlier.doubts.size..]
  doubts[..earlier.doubts.size] == earlier.doubts
    and raised.all_distinct(it => it.spot)
    and (every doubt in raised {
      is_in_view(maze, visitor.room, doubt.spot)
        and earlier.contradiction(doubt.spot, maze.look(doubt.spot), step) == doubt
    })
    and every spot: Spot {
      if is_in_view(maze, visitor.room, spot)
          and earlier.contradiction(spot, maze.look(spot), step) is some(doubt) {
        raised.has(doubt)
      }
    }
}

// Whether the visitor has noted all that's in view as it really is, and nothing else. It's in ink
// if it's a side of their own room, or was in ink `earlier`.
pub spec fn notes_are_true(earlier: Mind, visitor: Visitor, maze: Maze, step: Int) -> Bool {
  visitor.mind.span == earlier.span and every spot: Spot {
    is_inked = (spot is :passage(passage) and passage.touches(visitor.room))
      or (earlier.notes.get(spot) is some(note) and note.is_inked)
    visitor.mind.notes.get(spot)
      == if is_in_view(maze, visitor.room, spot) {
        some(Note { look: maze.look(spot), step, is_inked })
      } else {
        earlier.notes.get(spot)
      }
  }
}

// Someone who is right about everything gains no doubt by looking around, and is still right.
pub proof fn stays_right(earlier: Mind, visitor: Visitor, maze: Maze, step: Int) {
  require doubts_are_fair(earlier, visitor, maze, step),
    notes_are_true(earlier, visitor, maze, step)
  require is_right(earlier, maze)
  claim visitor.mind.doubts == earlier.doubts and is_right(visitor.mind, maze)
}

// Looks around the room that they've come to, and lives through whatever is there.
pub fn Visitor.arrive(edit self, maze: Maze, take companions: List<Hero>, step: Int) {
  claim if old @is_home { identical(self, old self) }
  claim old @is_home or doubts_are_fair(old @mind, self, maze, step)
  claim old @is_home or notes_are_true(old @mind, self, maze, step)

  // A map or a memory only ever takes in what its owner can really see.
  claim every spot, note in @mind.notes {
    (old @mind).notes.get(spot) == note
      or (maze.shows(@room, spot) and note.look == maze.look(spot) and note.step == step)
  }

  // The story gets the room that they're really in, and what's really there.
  claim old @is_home
    or @story.scenes
      == old @story.scenes
        + [Scene { room: @room, encounter: maze.encounters.get(@room), companions: old companions }]
  claim @room == old @room and @facing == old @facing and @story.hero == old @story.hero
  claim @is_home == (old @is_home or @room == maze.exit)

  if @is_home { return }
  @mind.observe(@sightings(maze), step)
  played = @story.add(Scene { room: @room, encounter: maze.encounters.get(@room), companions })
  is_leaving = played is not none and played == @hero().leaves_after
  @solitude = if is_leaving { steps_of_solitude } else { max(@solitude, 1) - 1 }
  @is_home = @room == maze.exit
}
