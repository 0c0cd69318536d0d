// The host's changes to the labyrinth, and the labours that they cost.
part of visit

// How many things the host can move between one step and the next.
pub const labours_per_step = 2

// Something that takes a labour to move.
type Piece = wall(Passage) | player(Encounter)

pub fn Visit.change(edit self, change: Change) {
  // No passage or room changes while someone can see it.
  claim keeps_all_in_sight(@visitors, old @maze, @maze)

  // The same from a guest's side, without `sees` or `look`: however far down a corridor a room is,
  // nothing comes or goes there, and none of its four sides opens or shuts.
  claim every visitor in @visitors {
    every room: Room {
      if not visitor.is_home and (old @maze).is_down_corridor(visitor.room, room) {
        @maze.encounters.get(room) == (old @maze).encounters.get(room)
          and every way: Direction { @maze.is_open(room, way) == (old @maze).is_open(room, way) }
      }
    }
  }

  // Nor does a change show anyone something new, or hide something from them.
  claim every visitor in @visitors {
    every spot: Spot { visitor.sees(@maze, spot) == visitor.sees(old @maze, spot) }
  }

  // No visitor is moved, told anything or made suspicious by the change itself.
  claim identical(@visitors, old @visitors)
  claim if fails { identical(self, old self) }

  // No wall shifts but the one that was asked for, and the exit and the clock are left alone.
  claim every passage: Passage {
    change == :shift(passage) or @maze.walls.has(passage) == (old @maze).walls.has(passage)
  }

  // A player ends up where they're put, and nobody else is moved, replaced or brought on.
  claim if succeeds and change is :place(player, room) { @maze.encounters.get(room) == player }
  claim every room: Room {
    (before, after) = ((old @maze).encounters.get(room), @maze.encounters.get(room))
    before == after or match change {
      :shift(_) => false
      :place(player, to) => if room == to {
        before is none
      } else {
        before == player and after is none
      }
      :send_off(player) => before == player and after is none
    }
  }

  claim identical(@maze, Maze { ..old @maze, walls: @maze.walls, encounters: @maze.encounters })
  claim @step == old @step and @oil == old @oil

  // A passage that nobody can see does shift, if there's time, labour and a stone left.
  claim if change is :shift(passage)
      and (old @maze).has_passage(passage)
      and (old self).watcher(:passage(passage)) is none
      and not old @is_over()
      and (old self).allows_shift(passage)
      and old @labours_left() > 0 {
    succeeds and @maze.walls.has(passage) != (old @maze).walls.has(passage)
  }

  // The lean season never stands in the way of tidying up, or of anything in an ordinary visit.
  claim if old @season == :ordinary
      or change is :send_off(_)
      or (change is :shift(passage) and (old @out_of_place).has(passage)) {
    not (fails Refusal.already_on(_, _)) and not (fails Refusal.no_stone_left(_))
  }

  if @is_over() { fail Refusal.visit_over }
  match change {
    :shift(passage) => @shift(passage)
    :place(encounter, room) => @move_player(encounter, room)
    :send_off(encounter) => @move_player(encounter, none)
  }
}

fn Visit.shift(edit self, passage: Passage) {
  if not @maze.has_passage(passage) { fail Refusal.out_of_bounds }
  @check_unseen(:passage(passage))
  takes_stone = not @out_of_place.has(passage)
  if takes_stone and not @has_free_stone() { fail Refusal.no_stone_left(@out_of_place.keys()) }

  is_wall = not @maze.walls.has(passage)
  spend(edit @moved, :wall(passage), is_wall == @last_seen.walls.has(passage))
  if takes_stone { @out_of_place.add(passage) } else { @out_of_place.swap_remove(passage) }
  if is_wall { @maze.walls.add(passage) } else { @maze.walls.swap_remove(passage) }
}

// Moves a player to a room, or else off the stage.
fn Visit.move_player(edit self, encounter: Encounter, to: Room?) {
  if not @company.has(encounter) { fail Refusal.not_movable }
  from = @maze.room_of(encounter)
  if from == to { return }
  if from is some(room) { @check_unseen(:room(room)) }
  if to is some(room) {
    if not @maze.has_room(room) { fail Refusal.out_of_bounds }
    @check_unseen(:room(room))
    if room == @maze.exit or @maze.encounters.has(room) { fail Refusal.room_taken }
    if @in_the_way_of(encounter) is some((other, at)) { fail Refusal.already_on(other, at) }
  }

  spend(edit @moved, :player(encounter), to == @last_seen.room_of(encounter))
  if from is some(room) { @maze.encounters.swap_remove(room) }
  if to is some(room) { @maze.encounters[room] = encounter }
}

pub fn Visit.labours_left(self) -> Int { labours_per_step - @moved.size }

pub fn Visit.labours_spent(self) -> Int { @earlier_labours + @moved.size }

// A player who has been moved since the last step can be moved again for nothing.
pub fn Visit.has_labour_for(self, player: Encounter) -> Bool {
  @labours_left() > 0 or @moved.has(:player(player))
}

// A piece costs one labour however often it's moved, and none if it's put back before the next
// step.
fn spend(edit moved: Set<Piece>, piece: Piece, is_put_back: Bool) {
  if is_put_back {
    moved.swap_remove(piece)
    return
  }

  if not moved.has(piece) and moved.size >= labours_per_step { fail Refusal.no_labour_left }
  moved.add(piece)
}
