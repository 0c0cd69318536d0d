// The guests' step: where they go, and what they take in when they get there.
part of visit

// What each visitor means to do next.
pub fn Visit.choices(self) -> List<Choice> { choose_all(@maze, @visitors) }

// Lets everyone take one step.
pub fn Visit.walk(edit self) {
  claim identical(@maze, old @maze)
  claim fails == old @is_over()
  claim @visitors.size == old @visitors.size
  claim if fails { identical(self, old self) }
  claim if succeeds { @step == old @step + 1 and @oil == old @oil }
  claim if succeeds { @labours_left() == labours_per_step }
  claim if succeeds { has_taken_in(old @visitors, @visitors, @maze, @step) }
  claim keeps_to_doorways(old @visitors, @visitors, @maze)

  // Each goes the way that the page says they mean to.
  claim if succeeds {
    every i, choice in old @choices() {
      (from, to) = ((old @visitors)[i].room, @visitors[i].room)
      if choice.direction is some(way) { from.adjoins(way, to) } else { to == from }
    }
  }

  // Walking alone can't make a guest suspicious, or wrong. That takes a change by the host.
  claim every i, earlier in old @visitors {
    if is_right(earlier.mind, @maze) {
      @visitors[i].mind.doubts == earlier.mind.doubts and is_right(@visitors[i].mind, @maze)
    }
  }

  if @is_over() { fail Refusal.visit_over }
  choices = @choices()
  for i, edit visitor in @visitors {
    direction = choices[i].direction else continue
    visitor.room = visitor.room.next(direction)
    visitor.facing = direction
  }

  @step += 1
  look_around(edit @visitors, @maze, @step)
  prove every i, earlier in old @visitors {
    if is_right(earlier.mind, @maze) {
      @visitors[i].mind.doubts == earlier.mind.doubts and is_right(@visitors[i].mind, @maze)
    }
  } by {
    if not earlier.is_home { stays_right(earlier.mind, @visitors[i], @maze, @step) }
  }

  @last_seen = @maze
  @earlier_labours += @moved.size
  @moved = Set()
}

fn look_around(edit visitors: List<Visitor>, maze: Maze, step: Int) {
  claim has_taken_in(old visitors, visitors, maze, step)
  claim every i, visitor in visitors {
    (visitor.room, visitor.facing) == ((old visitors)[i].room, (old visitors)[i].facing)
  }

  companions = visitors.map(it => companions_of(it, visitors))
  for i, edit visitor in visitors { visitor.arrive(maze, companions[i], step) }
}

fn companions_of(visitor: Visitor, party: [Visitor]) -> List<Hero> {
  claim every hero: Hero {
    result.has(hero)
      == (hero != visitor.story.hero and any other in party {
        other.story.hero == hero and other.room == visitor.room and not other.is_home
      })
  }

  var companions = List<Hero>()
  for other in party {
    if not other.is_home and other.room == visitor.room and other.hero() != visitor.hero() {
      companions.push(other.hero())
    }
  }

  companions
}

// Whether nobody has gone more than one room, or through a wall.
spec fn keeps_to_doorways(before: [Visitor], after: [Visitor], maze: Maze) -> Bool {
  after.size == before.size and every i, visitor in after {
    from = before[i].room
    visitor.room == from
      or (from.adjoins(visitor.facing, visitor.room)
        and not maze.walls.has(from.passage(visitor.facing)))
  }
}

// Whether everyone who was in the labyrinth `before` has taken in the room where they are `after`.
// Nothing more happens to those who had gone home.
spec fn has_taken_in(before: [Visitor], after: [Visitor], maze: Maze, step: Int) -> Bool {
  after.size == before.size and every i, visitor in after {
    earlier = before[i]
    if earlier.is_home {
      identical(visitor, earlier)
    } else {
      doubts_are_fair(earlier.mind, visitor, maze, step)
        and notes_are_true(earlier.mind, visitor, maze, step)
        and has_new_scene(before, after, i, maze)
        and visitor.is_home == (visitor.room == maze.exit)
    }
  }
}

// Whether visitor i's story has gained just one scene, of their room and what's really in it. Their
// companions are the others in that room, apart from any who had already gone home.
spec fn has_new_scene(before: [Visitor], after: [Visitor], i: Int, maze: Maze) -> Bool {
  if not (0 <= i < after.size == before.size) { return false }
  (story, room) = (after[i].story, after[i].room)
  scene = story.scenes.last() else return false
  story.hero == before[i].story.hero
    and story.scenes == before[i].story.scenes + [scene]
    and scene.room == room
    and scene.encounter == maze.encounters.get(room)
    and every hero: Hero {
      scene.companions.has(hero)
        == (hero != story.hero and any j, other in after {
          other.story.hero == hero and other.room == room and not before[j].is_home
        })
    }
}
