// One party's visit: what the host may change, and what happens when the party takes a step.
import ./encounters { Encounter }
import ./grid { Direction, Passage, Room, Spot }
import ./heroes { Hero }
import ./maze { Maze }
import ./seasons { Season, spare_stones }
import ./visitor { Visitor, doubts_are_fair, is_right, notes_are_true, stays_right }
import ./wayfinding { Choice, are_inside, choose_all }

// How many things the host can move between one step and the next.
pub const labours_per_step = 2

pub type Change = shift(Passage) | place(Encounter, Room) | send_off(Encounter)
pub type Move = change(Change) | put_everything_back | walk

pub type Refusal =
  | visit_over
  | out_of_bounds
  | seen_by(Hero, Spot)
  | room_taken
  | not_movable
  | already_on(Encounter, Room)
  | no_stone_left(List<Passage>)
  | no_labour_left
  | nothing_goes_back

// Something that takes a labour to move.
type Piece = wall(Passage) | player(Encounter)

pub type Visit {
  pub readonly maze: Maze,
  pub readonly visitors: List<Visitor>,
  // The encounters that the host has on hand, and the number of steps that the lamps will last.
  pub readonly company: List<Encounter>,
  pub readonly oil: Int,
  pub readonly season: Season,
  pub readonly step: Int = 0,
  // The walls as they were when the party arrived, and the passages that differ from that now.
  pub readonly first_walls: Set<Passage>,
  pub readonly out_of_place: Set<Passage> = Set(),
  // The maze as the visitors last looked at it, and the pieces that have been moved since.
  pub readonly last_seen: Maze,
  moved: Set<Piece> = Set(),
  earlier_labours: Int = 0,
}
  // Whatever was in someone's sight after the last step still looks the same.
  claim every visitor in @visitors {
    every spot: Spot {
      if visitor.sees(@last_seen, spot) { @maze.look(spot) == @last_seen.look(spot) }
    }
  }
  claim every visitor in @visitors {
    every spot: Spot { visitor.sees(@maze, spot) == visitor.sees(@last_seen, spot) }
  }
  claim @moved.size <= labours_per_step
  claim are_inside(@maze, @visitors)
  claim every passage: Passage {
    @out_of_place.has(passage) == (@maze.walls.has(passage) != @first_walls.has(passage))
  }
  // A lean visit never has more than two passages out of place, or more than one player on.
  claim if @season == :lean { @out_of_place.size <= 2 }
  claim if @season == :lean {
    every room, one in @maze.encounters {
      every other_room, other in @maze.encounters {
        room == other_room or one.is_landmark or other.is_landmark
      }
    }
  }
  // This step's labours are for just the pieces that differ from the last step, however they came
  // to. So putting things back with one press costs what it would one by one.
  claim every passage: Passage {
    @moved.has(:wall(passage)) == (@maze.walls.has(passage) != @last_seen.walls.has(passage))
  }
  claim every player: Encounter {
    if @season == :lean and not player.is_landmark {
      @moved.has(:player(player)) == (@maze.room_of(player) != @last_seen.room_of(player))
    }
  }
  claim every player: Encounter { not @moved.has(:player(player)) or @company.has(player) }
  // Whatever is out is the host's to put back.
  claim every passage in @out_of_place { @maze.has_passage(passage) }
  claim if @season == :lean {
    every _, encounter in @maze.encounters { encounter.is_landmark or @company.has(encounter) }
  }

pub fn Visit.new(
  take maze: Maze,
  take visitors: List<Visitor>,
  take company: List<Encounter>,
  oil: Int,
  season: Season = :ordinary,
) -> Visit {
  require visitors.all(it => maze.has_room(it.room))
  require season == :ordinary or maze.player_on() is none
  claim result.season == season and result.first_walls == result.maze.walls
  claim identical(result.maze, old maze) and result.step == 0 and result.oil == oil
  claim has_taken_in(old visitors, result.visitors, result.maze, 0)
  claim result.labours_left() == labours_per_step

  look_around(edit visitors, maze, 0)
  Visit { maze, visitors, company, oil, season, first_walls: maze.walls, last_seen: maze }
}

pub fn Visit.is_everyone_home(self) -> Bool { @visitors.all(visitor => visitor.is_home) }

pub fn Visit.is_over(self) -> Bool {
  claim result == (@step >= @oil or every visitor in @visitors { visitor.is_home })

  @step >= @oil or @is_everyone_home()
}

pub fn Visit.labours_left(self) -> Int { labours_per_step - @moved.size }

// A player who has been moved since the last step can be moved again for nothing.
pub fn Visit.has_labour_for(self, player: Encounter) -> Bool {
  @labours_left() > 0 or @moved.has(:player(player))
}

// Whether the season has a stone for one more passage to be out of place.
pub fn Visit.has_free_stone(self) -> Bool {
  @season == :ordinary or @out_of_place.size < spare_stones
}

pub fn Visit.labours_spent(self) -> Int { @earlier_labours + @moved.size }

pub fn Visit.is_every_story_told(self) -> Bool { @visitors.all(it => it.story.has_turned()) }

// Whether a lean visit has a player on or a passage out of place. An ordinary one needs no tidying.
pub fn Visit.needs_tidying(self) -> Bool {
  claim result == (@season == :lean and not is_as_found(self))

  @season == :lean and (@maze.player_on() is not none or not @out_of_place.is_empty())
}

// Whether one of the lean season's spare stones is in use at this spot.
pub fn Visit.has_stone_at(self, spot: Spot) -> Bool {
  @season == :lean and spot is :passage(passage) and @out_of_place.has(passage)
}

// Whether no player is on, and every passage is as it was when the party arrived.
pub spec fn is_as_found(visit: Visit) -> Bool {
  (every _, encounter in visit.maze.encounters { encounter.is_landmark })
    and every passage: Passage {
      visit.maze.walls.has(passage) == visit.first_walls.has(passage)
    }
}

// Who has to go off before this player can come on, and where they are.
pub fn Visit.in_the_way_of(self, player: Encounter) -> (Encounter, Room)? {
  (other, room) = try @maze.player_on()
  if @season == :lean and other != player { (other, room) } else { none }
}

// Whether the season allows this passage to shift. Putting one back takes no stone.
spec fn Visit.allows_shift(self, passage: Passage) -> Bool {
  @season == :ordinary or @out_of_place.has(passage) or @out_of_place.size < 2
}

// The first visitor who can see this spot, if anyone can.
pub fn Visit.watcher(self, spot: Spot) -> Hero? {
  claim (result is none) == @visitors.all(visitor => not visitor.sees(@maze, spot))
  claim if result is some(hero) {
    any visitor in @visitors { visitor.story.hero == hero and visitor.sees(@maze, spot) }
  }

  @visitors.first_where(visitor => visitor.sees(@maze, spot))?.story.hero
}

pub fn Visit.change(edit self, change: Change) {
  // No passage or room changes while someone can see it.
  claim every visitor in @visitors {
    every spot: Spot {
      if visitor.sees(old @maze, spot) { @maze.look(spot) == (old @maze).look(spot) }
    }
  }

  // The same from a guest's side, without `sees` or `look`: however far down a corridor a room is,
  // nothing comes or goes there, and none of its four sides opens or shuts.
  claim every visitor in @visitors {
    every room: Room {
      if not visitor.is_home and (old @maze).is_down_corridor(visitor.room, room) {
        @maze.encounters.get(room) == (old @maze).encounters.get(room)
          and every way: Direction { @maze.is_open(room, way) == (old @maze).is_open(room, way) }
      }
    }
  }

  // Nor does a change show anyone something new, or hide something from them.
  claim every visitor in @visitors {
    every spot: Spot { visitor.sees(@maze, spot) == visitor.sees(old @maze, spot) }
  }

  // No visitor is moved, told anything or made suspicious by the change itself.
  claim identical(@visitors, old @visitors)
  claim if fails { identical(self, old self) }

  // No wall shifts but the one that was asked for, and the exit and the clock are left alone.
  claim every passage: Passage {
    change == :shift(passage) or @maze.walls.has(passage) == (old @maze).walls.has(passage)
  }

  // A player ends up where they're put, and nobody else is moved, replaced or brought on.
  claim if succeeds and change is :place(player, room) { @maze.encounters.get(room) == player }
  claim every room: Room {
    (before, after) = ((old @maze).encounters.get(room), @maze.encounters.get(room))
    before == after or match change {
      :shift(_) => false
      :place(player, to) => if room == to {
        before is none
      } else {
        before == player and after is none
      }
      :send_off(player) => before == player and after is none
    }
  }

  claim identical(@maze, Maze { ..old @maze, walls: @maze.walls, encounters: @maze.encounters })
  claim @step == old @step and @oil == old @oil

  // A passage that nobody can see does shift, if there's time, labour and a stone left.
  claim if change is :shift(passage)
      and (old @maze).has_passage(passage)
      and (old self).watcher(:passage(passage)) is none
      and not old @is_over()
      and (old self).allows_shift(passage)
      and old @labours_left() > 0 {
    succeeds and @maze.walls.has(passage) != (old @maze).walls.has(passage)
  }

  // The lean season never stands in the way of tidying up, or of anything in an ordinary visit.
  claim if old @season == :ordinary
      or change is :send_off(_)
      or (change is :shift(passage) and (old @out_of_place).has(passage)) {
    not (fails Refusal.already_on(_, _)) and not (fails Refusal.no_stone_left(_))
  }

  if @is_over() { fail Refusal.visit_over }
  match change {
    :shift(passage) => @shift(passage)
    :place(encounter, room) => @move_player(encounter, room)
    :send_off(encounter) => @move_player(encounter, none)
  }
}

fn Visit.shift(edit self, passage: Passage) {
  if not @maze.has_passage(passage) { fail Refusal.out_of_bounds }
  @check_unseen(:passage(passage))
  takes_stone = not @out_of_place.has(passage)
  if takes_stone and not @has_free_stone() { fail Refusal.no_stone_left(@out_of_place.keys()) }

  is_wall = not @maze.walls.has(passage)
  spend(edit @moved, :wall(passage), is_wall == @last_seen.walls.has(passage))
  if takes_stone { @out_of_place.add(passage) } else { @out_of_place.swap_remove(passage) }
  if is_wall { @maze.walls.add(passage) } else { @maze.walls.swap_remove(passage) }
}

// Moves a player to a room, or else off the stage.
fn Visit.move_player(edit self, encounter: Encounter, to: Room?) {
  if not @company.has(encounter) { fail Refusal.not_movable }
  from = @maze.room_of(encounter)
  if from == to { return }
  if from is some(room) { @check_unseen(:room(room)) }
  if to is some(room) {
    if not @maze.has_room(room) { fail Refusal.out_of_bounds }
    @check_unseen(:room(room))
    if room == @maze.exit or @maze.encounters.has(room) { fail Refusal.room_taken }
    if @in_the_way_of(encounter) is some((other, at)) { fail Refusal.already_on(other, at) }
  }

  spend(edit @moved, :player(encounter), to == @last_seen.room_of(encounter))
  if from is some(room) { @maze.encounters.swap_remove(room) }
  if to is some(room) { @maze.encounters[room] = encounter }
}

fn Visit.check_unseen(self, spot: Spot) {
  if @watcher(spot) is some(hero) { fail Refusal.seen_by(hero, spot) }
}

// A piece costs one labour however often it's moved, and none if it's put back before the next
// step.
fn spend(edit moved: Set<Piece>, piece: Piece, is_put_back: Bool) {
  if is_put_back {
    moved.swap_remove(piece)
    return
  }

  if not moved.has(piece) and moved.size >= labours_per_step { fail Refusal.no_labour_left }
  moved.add(piece)
}

// Puts back all of a lean visit's player and passages that sight and the labours allow.
fn Visit.put_everything_back(edit self) {
  claim only_tidies(old self, self)
  claim if old @season == :lean and not old @is_over() { is_as_tidy_as_can_be(self) } else { fails }
  claim fails == (@maze == old @maze)
  claim if fails { identical(self, old self) }

  if @is_over() { fail Refusal.visit_over }
  if not @needs_tidying() { fail Refusal.nothing_goes_back }

  var has_changed = false

  // A passage that was shifted since the last step wins its labour back, so it goes first.
  passages = @out_of_place.keys()
  for at, passage in passages {
    invariant only_tidies(old self, self)
    invariant identical(@maze.encounters, old @maze.encounters)
    invariant if has_changed { @maze.walls != old @maze.walls } else { identical(self, old self) }
    invariant every it in passages[at..] { @out_of_place.has(it) }
    invariant every it in passages[..at] {
      not @out_of_place.has(it) or not @moved.has(:wall(it)) or is_watched(self, :passage(it))
    }

    if @moved.has(:wall(passage)) and @put_back(passage) { has_changed = true }
  }

  // The player may win one too, and is in any case ahead of all that has to be paid for.
  if @send_player_off() { has_changed = true }

  rest = @out_of_place.keys()
  for at, passage in rest {
    invariant only_tidies(old self, self)
    invariant if has_changed { @maze != old @maze } else { identical(self, old self) }
    invariant every it in rest[at..] { @out_of_place.has(it) }
    invariant every it in @out_of_place { rest.has(it) }
    invariant every it in @out_of_place {
      not @moved.has(:wall(it)) or is_watched(self, :passage(it))
    }

    invariant every it in rest[..at] {
      not @out_of_place.has(it) or must_wait(self, :passage(it), :wall(it))
    }

    invariant player_must_wait(self)

    if @put_back(passage) { has_changed = true }
  }

  if not has_changed { fail Refusal.nothing_goes_back }
}

// Returns false if the rules refuse it.
fn Visit.put_back(edit self, passage: Passage) -> Bool {
  proved require @out_of_place.has(passage)
  claim result == not must_wait(old self, :passage(passage), :wall(passage))
  claim result or identical(self, old self)
  claim only_tidies(old self, self) and identical(@maze.encounters, old @maze.encounters)
  claim every it: Passage {
    @out_of_place.has(it) == (old @out_of_place.has(it) and not (result and it == passage))
  }

  @shift(passage) catch _ { return false }
  true
}

// Returns false if nobody is on, or the rules refuse it.
fn Visit.send_player_off(edit self) -> Bool {
  proved require @season == :lean
  claim player_must_wait(self)
  claim if result { @maze.encounters != old @maze.encounters } else { identical(self, old self) }
  claim only_tidies(old self, self) and identical(@maze.walls, old @maze.walls)

  (player, _) = @maze.player_on() else return false
  @move_player(player, none) catch _ { return false }
  true
}

// Whether the only differences are passages that have gone back, and a player who has gone off.
spec fn only_tidies(before: Visit, after: Visit) -> Bool {
  identical(after.visitors, before.visitors)
    and identical(after.last_seen, before.last_seen)
    and identical(after.first_walls, before.first_walls)
    and (after.step, after.oil, after.season) == (before.step, before.oil, before.season)
    and after.earlier_labours == before.earlier_labours
    and identical(after.maze, Maze {
      ..before.maze,
      walls: after.maze.walls,
      encounters: after.maze.encounters,
    })
    and (every passage in after.out_of_place { before.out_of_place.has(passage) })
    and every room: Room {
      (was, now) = (before.maze.encounters.get(room), after.maze.encounters.get(room))
      was == now or (now is none and was is some(player) and not player.is_landmark)
    }
}

// Whether all that's still out is in someone's sight, or else would take a labour that isn't there.
spec fn is_as_tidy_as_can_be(visit: Visit) -> Bool {
  player_must_wait(visit)
    and every passage in visit.out_of_place { must_wait(visit, :passage(passage), :wall(passage)) }
}

spec fn player_must_wait(visit: Visit) -> Bool {
  every room, encounter in visit.maze.encounters {
    encounter.is_landmark or must_wait(visit, :room(room), :player(encounter))
  }
}

spec fn must_wait(visit: Visit, spot: Spot, piece: Piece) -> Bool {
  is_watched(visit, spot) or (visit.labours_left() == 0 and not visit.moved.has(piece))
}

// No change alters what's in sight, so this can go by the last step.
spec fn is_watched(visit: Visit, spot: Spot) -> Bool {
  any visitor in visit.visitors { visitor.sees(visit.last_seen, spot) }
}

// What each visitor means to do next.
pub fn Visit.choices(self) -> List<Choice> { choose_all(@maze, @visitors) }

// Lets everyone take one step.
pub fn Visit.walk(edit self) {
  claim identical(@maze, old @maze)
  claim fails == old @is_over()
  claim @visitors.size == old @visitors.size
  claim if fails { identical(self, old self) }
  claim if succeeds { @step == old @step + 1 and @oil == old @oil }
  claim if succeeds { @labours_left() == labours_per_step }
  claim if succeeds { has_taken_in(old @visitors, @visitors, @maze, @step) }

  // Nobody goes more than one room, or through a wall.
  claim every i, visitor in @visitors {
    from = (old @visitors)[i].room
    visitor.room == from
      or (from.adjoins(visitor.facing, visitor.room)
        and not @maze.walls.has(from.passage(visitor.facing)))
  }

  // Each goes the way that the page says they mean to.
  claim if succeeds {
    every i, choice in old @choices() {
      (from, to) = ((old @visitors)[i].room, @visitors[i].room)
      if choice.direction is some(way) { from.adjoins(way, to) } else { to == from }
    }
  }

  // Walking alone can't make a guest suspicious, or wrong. That takes a change by the host.
  claim every i, earlier in old @visitors {
    if is_right(earlier.mind, @maze) {
      @visitors[i].mind.doubts == earlier.mind.doubts and is_right(@visitors[i].mind, @maze)
    }
  }

  if @is_over() { fail Refusal.visit_over }
  choices = @choices()
  for i, edit visitor in @visitors {
    direction = choices[i].direction else continue
    visitor.room = visitor.room.next(direction)
    visitor.facing = direction
  }

  @step += 1
  look_around(edit @visitors, @maze, @step)
  prove every i, earlier in old @visitors {
    if is_right(earlier.mind, @maze) {
      @visitors[i].mind.doubts == earlier.mind.doubts and is_right(@visitors[i].mind, @maze)
    }
  } by {
    if not earlier.is_home { stays_right(earlier.mind, @visitors[i], @maze, @step) }
  }

  @last_seen = @maze
  @earlier_labours += @moved.size
  @moved = Set()
}

// Whether everyone who was in the labyrinth `before` has taken in the room where they are `after`.
// Nothing more happens to those who had gone home.
spec fn has_taken_in(before: [Visitor], after: [Visitor], maze: Maze, step: Int) -> Bool {
  after.size == before.size and every i, visitor in after {
    earlier = before[i]
    if earlier.is_home {
      identical(visitor, earlier)
    } else {
      doubts_are_fair(earlier.mind, visitor, maze, step)
        and notes_are_true(earlier.mind, visitor, maze, step)
        and has_new_scene(before, after, i, maze)
        and visitor.is_home == (visitor.room == maze.exit)
    }
  }
}

// Whether visitor i's story has gained just one scene, of their room and what's really in it. Their
// companions are the others in that room, apart from any who had already gone home.
spec fn has_new_scene(before: [Visitor], after: [Visitor], i: Int, maze: Maze) -> Bool {
  if not (0 <= i < after.size == before.size) { return false }
  (story, room) = (after[i].story, after[i].room)
  scene = story.scenes.last() else return false
  story.hero == before[i].story.hero
    and story.scenes == before[i].story.scenes + [scene]
    and scene.room == room
    and scene.encounter == maze.encounters.get(room)
    and every hero: Hero {
      scene.companions.has(hero)
        == (hero != story.hero and any j, other in after {
          other.story.hero == hero and other.room == room and not before[j].is_home
        })
    }
}

fn look_around(edit visitors: List<Visitor>, maze: Maze, step: Int) {
  claim has_taken_in(old visitors, visitors, maze, step)
  claim every i, visitor in visitors {
    (visitor.room, visitor.facing) == ((old visitors)[i].room, (old visitors)[i].facing)
  }

  companions = visitors.map(it => companions_of(it, visitors))
  for i, edit visitor in visitors { visitor.arrive(maze, companions[i], step) }
}

fn companions_of(visitor: Visitor, party: [Visitor]) -> List<Hero> {
  claim every hero: Hero {
    result.has(hero)
      == (hero != visitor.story.hero and any other in party {
        other.story.hero == hero and other.room == visitor.room and not other.is_home
      })
  }

  var companions = List<Hero>()
  for other in party {
    if not other.is_home and other.room == visitor.room and other.hero() != visitor.hero() {
      companions.push(other.hero())
    }
  }

  companions
}

pub fn Visit.play(edit self, move: Move) {
  // The page makes every move through here, so these cover any kind of move that's added later.
  claim every visitor in old @visitors {
    every spot: Spot {
      if visitor.sees(old @maze, spot) { @maze.look(spot) == (old @maze).look(spot) }
    }
  }

  claim identical(@visitors, old @visitors) or has_taken_in(old @visitors, @visitors, @maze, @step)
  claim @season == old @season and identical(@first_walls, old @first_walls)
  claim if fails { identical(self, old self) }

  // Nobody goes more than one room, or through a wall.
  claim every i, visitor in @visitors {
    from = (old @visitors)[i].room
    visitor.room == from
      or (from.adjoins(visitor.facing, visitor.room)
        and not @maze.walls.has(from.passage(visitor.facing)))
  }

  // A step is taken just when it's asked for, and a change does nothing to the guests.
  claim if move == :walk {
    succeeds == not old @is_over() and identical(@maze, old @maze)
  } else {
    @step == old @step and identical(@visitors, old @visitors)
  }

  claim if move == :walk and succeeds {
    @step == old @step + 1
      and @labours_left() == labours_per_step
      and has_taken_in(old @visitors, @visitors, @maze, @step)
  }

  // The passage that was asked for shifts if it may, and no other does. A press asks for all that
  // are out of place.
  claim every passage: Passage {
    is_shifted = @maze.walls.has(passage) != (old @maze).walls.has(passage)
    if move == :put_everything_back {
      not is_shifted or (old @out_of_place).has(passage)
    } else if move != :change(:shift(passage)) {
      not is_shifted
    } else if (old @maze).has_spot(:passage(passage))
        and (old @visitors).all(it => not it.sees(old @maze, :passage(passage)))
        and not old @is_over()
        and (old self).allows_shift(passage)
        and old @labours_left() > 0 {
      is_shifted
    }
  }

  // A press only tidies, and does all that it can. One that changes nothing is refused, and so is
  // never written down.
  claim if move == :put_everything_back {
    only_tidies(old self, self)
      and fails == (@maze == old @maze)
      and if old @season == :lean and not old @is_over() {
        is_as_tidy_as_can_be(self)
      } else {
        fails
      }
  }

  // By hand or by a press, only this step's labours are charged.
  claim move == :walk
    or (@earlier_labours == old @earlier_labours and identical(@last_seen, old @last_seen))

  match move {
    :change(change) => @change(change)
    :put_everything_back => @put_everything_back()
    :walk => @walk()
  }
}

// The visit after these moves. It leaves out any move that the rules refuse.
pub fn Visit.after(take self, moves: [Move]) -> Visit {
  claim result.season == @season and identical(result.first_walls, @first_walls)

  var visit = self
  for move in moves {
    _ = visit.play(move) catch _ {}
  }

  visit
}
