// One party's visit: what's always true of it, and the moves that can be made. Each rule is in a
// part of its own, in visit/.
import ./encounters { Encounter }
import ./grid { Direction, Passage, Room, Spot }
import ./heroes { Hero }
import ./maze { Maze }
import ./seasons { Season, spare_stones }
import ./visitor { Visitor, doubts_are_fair, is_right, notes_are_true, stays_right }
import ./wayfinding { Choice, are_inside, choose_all }

part visit/sight, visit/changes, visit/lean, visit/press, visit/step

pub type Change = shift(Passage) | place(Encounter, Room) | send_off(Encounter)
pub type Move = change(Change) | put_everything_back | walk

pub type Refusal =
  | visit_over
  | out_of_bounds
  | seen_by(Hero, Spot)
  | room_taken
  | not_movable
  | already_on(Encounter, Room)
  | no_stone_left(List<Passage>)
  | no_labour_left
  | nothing_goes_back

pub type Visit {
  pub readonly maze: Maze,
  pub readonly visitors: List<Visitor>,
  // The encounters that the host has on hand, and the number of steps that the lamps will last.
  pub readonly company: List<Encounter>,
  pub readonly oil: Int,
  pub readonly season: Season,
  pub readonly step: Int = 0,
  // The walls as they were when the party arrived, and the passages that differ from that now.
  pub readonly first_walls: Set<Passage>,
  pub readonly out_of_place: Set<Passage> = Set(),
  // The maze as the visitors last looked at it, and the pieces that have been moved since.
  pub readonly last_seen: Maze,
  moved: Set<Piece> = Set(),
  earlier_labours: Int = 0,
}
  // Whatever was in someone's sight after the last step still looks the same.
  claim keeps_all_in_sight(@visitors, @last_seen, @maze)
  claim every visitor in @visitors {
    every spot: Spot { visitor.sees(@maze, spot) == visitor.sees(@last_seen, spot) }
  }
  claim @moved.size <= labours_per_step
  claim are_inside(@maze, @visitors)
  claim every passage: Passage {
    @out_of_place.has(passage) == (@maze.walls.has(passage) != @first_walls.has(passage))
  }
  // A lean visit never has more than two passages out of place, or more than one player on.
  claim if @season == :lean { @out_of_place.size <= 2 }
  claim if @season == :lean {
    every room, one in @maze.encounters {
      every other_room, other in @maze.encounters {
        room == other_room or one.is_landmark or other.is_landmark
      }
    }
  }
  // This step's labours are for just the pieces that differ from the last step, however they came
  // to. So putting things back with one press costs what it would one by one.
  claim every passage: Passage {
    @moved.has(:wall(passage)) == (@maze.walls.has(passage) != @last_seen.walls.has(passage))
  }
  claim every player: Encounter {
    if @season == :lean and not player.is_landmark {
      @moved.has(:player(player)) == (@maze.room_of(player) != @last_seen.room_of(player))
    }
  }
  claim every player: Encounter { not @moved.has(:player(player)) or @company.has(player) }
  // Whatever is out is the host's to put back.
  claim every passage in @out_of_place { @maze.has_passage(passage) }
  claim if @season == :lean {
    every _, encounter in @maze.encounters { encounter.is_landmark or @company.has(encounter) }
  }

pub fn Visit.new(
  take maze: Maze,
  take visitors: List<Visitor>,
  take company: List<Encounter>,
  oil: Int,
  season: Season = :ordinary,
) -> Visit {
  require visitors.all(it => maze.has_room(it.room))
  require season == :ordinary or maze.player_on() is none
  claim result.season == season and result.first_walls == result.maze.walls
  claim identical(result.maze, old maze) and result.step == 0 and result.oil == oil
  claim has_taken_in(old visitors, result.visitors, result.maze, 0)
  claim result.labours_left() == labours_per_step

  look_around(edit visitors, maze, 0)
  Visit { maze, visitors, company, oil, season, first_walls: maze.walls, last_seen: maze }
}

pub fn Visit.is_everyone_home(self) -> Bool { @visitors.all(visitor => visitor.is_home) }

pub fn Visit.is_over(self) -> Bool {
  claim result == (@step >= @oil or every visitor in @visitors { visitor.is_home })

  @step >= @oil or @is_everyone_home()
}

pub fn Visit.is_every_story_told(self) -> Bool { @visitors.all(it => it.story.has_turned()) }

pub fn Visit.play(edit self, move: Move) {
  // The page makes every move through here, so these cover any kind of move that's added later.
  claim keeps_all_in_sight(old @visitors, old @maze, @maze)
  claim keeps_to_doorways(old @visitors, @visitors, @maze)
  claim identical(@visitors, old @visitors) or has_taken_in(old @visitors, @visitors, @maze, @step)
  claim @season == old @season and identical(@first_walls, old @first_walls)
  claim if fails { identical(self, old self) }

  // A step is taken just when it's asked for, and a change does nothing to the guests.
  claim if move == :walk {
    succeeds == not old @is_over() and identical(@maze, old @maze)
  } else {
    @step == old @step and identical(@visitors, old @visitors)
  }

  claim if move == :walk and succeeds {
    @step == old @step + 1
      and @labours_left() == labours_per_step
      and has_taken_in(old @visitors, @visitors, @maze, @step)
  }

  // The passage that was asked for shifts if it may, and no other does. A press asks for all that
  // are out of place.
  claim every passage: Passage {
    is_shifted = @maze.walls.has(passage) != (old @maze).walls.has(passage)
    if move == :put_everything_back {
      not is_shifted or (old @out_of_place).has(passage)
    } else if move != :change(:shift(passage)) {
      not is_shifted
    } else if (old @maze).has_spot(:passage(passage))
        and (old @visitors).all(it => not it.sees(old @maze, :passage(passage)))
        and not old @is_over()
        and (old self).allows_shift(passage)
        and old @labours_left() > 0 {
      is_shifted
    }
  }

  // A press only tidies, and does all that it can. One that changes nothing is refused, and so is
  // never written down.
  claim if move == :put_everything_back {
    only_tidies(old self, self)
      and fails == (@maze == old @maze)
      and if old @season == :lean and not old @is_over() {
        is_as_tidy_as_can_be(self)
      } else {
        fails
      }
  }

  // By hand or by a press, only this step's labours are charged.
  claim move == :walk
    or (@earlier_labours == old @earlier_labours and identical(@last_seen, old @last_seen))

  match move {
    :change(change) => @change(change)
    :put_everything_back => @put_everything_back()
    :walk => @walk()
  }
}

// The visit after these moves. It leaves out any move that the rules refuse.
pub fn Visit.after(take self, moves: [Move]) -> Visit {
  claim result.season == @season and identical(result.first_walls, @first_walls)

  var visit = self
  for move in moves {
    _ = visit.play(move) catch _ {}
  }

  visit
}
