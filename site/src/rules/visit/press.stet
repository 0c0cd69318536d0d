// A press of "Put everything back", and the proof that it does all that it can and nothing else.
part of visit

// Puts back all of a lean visit's player and passages that sight and the labours allow.
fn Visit.put_everything_back(edit self) {
  claim only_tidies(old self, self)
  claim if old @season == :lean and not old @is_over() { is_as_tidy_as_can_be(self) } else { fails }
  claim fails == (@maze == old @maze)
  claim if fails { identical(self, old self) }

  if @is_over() { fail Refusal.visit_over }
  if not @needs_tidying() { fail Refusal.nothing_goes_back }

  var has_changed = false

  // A passage that was shifted since the last step wins its labour back, so it goes first.
  passages = @out_of_place.keys()
  for at, passage in passages {
    invariant only_tidies(old self, self)
    invariant identical(@maze.encounters, old @maze.encounters)
    invariant if has_changed { @maze.walls != old @maze.walls } else { identical(self, old self) }
    invariant every it in passages[at..] { @out_of_place.has(it) }
    invariant every it in passages[..at] {
      not @out_of_place.has(it) or not @moved.has(:wall(it)) or is_watched(self, :passage(it))
    }

    if @moved.has(:wall(passage)) and @put_passage_back(passage) { has_changed = true }
  }

  // The player may win one too, and is in any case ahead of all that has to be paid for.
  if @send_player_off() { has_changed = true }

  rest = @out_of_place.keys()
  for at, passage in rest {
    invariant only_tidies(old self, self)
    invariant if has_changed { @maze != old @maze } else { identical(self, old self) }
    invariant every it in rest[at..] { @out_of_place.has(it) }
    invariant every it in @out_of_place { rest.has(it) }
    invariant every it in @out_of_place {
      not @moved.has(:wall(it)) or is_watched(self, :passage(it))
    }

    invariant every it in rest[..at] {
      not @out_of_place.has(it) or must_wait(self, :passage(it), :wall(it))
    }

    invariant player_must_wait(self)

    if @put_passage_back(passage) { has_changed = true }
  }

  if not has_changed { fail Refusal.nothing_goes_back }
}

// Returns false if the rules refuse it.
fn Visit.put_passage_back(edit self, passage: Passage) -> Bool {
  proved require @out_of_place.has(passage)
  claim result == not must_wait(old self, :passage(passage), :wall(passage))
  claim result or identical(self, old self)
  claim only_tidies(old self, self) and identical(@maze.encounters, old @maze.encounters)
  claim every it: Passage {
    @out_of_place.has(it) == (old @out_of_place.has(it) and not (result and it == passage))
  }

  @shift(passage) catch _ { return false }
  true
}

// Returns false if nobody is on, or the rules refuse it.
fn Visit.send_player_off(edit self) -> Bool {
  proved require @season == :lean
  claim player_must_wait(self)
  claim if result { @maze.encounters != old @maze.encounters } else { identical(self, old self) }
  claim only_tidies(old self, self) and identical(@maze.walls, old @maze.walls)

  (player, _) = @maze.player_on() else return false
  @move_player(player, none) catch _ { return false }
  true
}

// Whether the only differences are passages that have gone back, and a player who has gone off.
spec fn only_tidies(before: Visit, after: Visit) -> Bool {
  identical(after.visitors, before.visitors)
    and identical(after.last_seen, before.last_seen)
    and identical(after.first_walls, before.first_walls)
    and (after.step, after.oil, after.season) == (before.step, before.oil, before.season)
    and after.earlier_labours == before.earlier_labours
    and identical(after.maze, Maze {
      ..before.maze,
      walls: after.maze.walls,
      encounters: after.maze.encounters,
    })
    and (every passage in after.out_of_place { before.out_of_place.has(passage) })
    and every room: Room {
      (was, now) = (before.maze.encounters.get(room), after.maze.encounters.get(room))
      was == now or (now is none and was is some(player) and not player.is_landmark)
    }
}

// Whether all that's still out is in someone's sight, or else would take a labour that isn't there.
spec fn is_as_tidy_as_can_be(visit: Visit) -> Bool {
  player_must_wait(visit)
    and every passage in visit.out_of_place { must_wait(visit, :passage(passage), :wall(passage)) }
}

spec fn player_must_wait(visit: Visit) -> Bool {
  every room, encounter in visit.maze.encounters {
    encounter.is_landmark or must_wait(visit, :room(room), :player(encounter))
  }
}

spec fn must_wait(visit: Visit, spot: Spot, piece: Piece) -> Bool {
  is_watched(visit, spot) or (visit.labours_left() == 0 and not visit.moved.has(piece))
}

// No change alters what's in sight, so this can go by the last step.
spec fn is_watched(visit: Visit, spot: Spot) -> Bool {
  any visitor in visit.visitors { visitor.sees(visit.last_seen, spot) }
}
