// The lean season's limits: one player on, and two passages out of place.
part of visit

// Who has to go off before this player can come on, and where they are.
pub fn Visit.in_the_way_of(self, player: Encounter) -> (Encounter, Room)? {
  (other, room) = try @maze.player_on()
  if @season == :lean and other != player { (other, room) } else { none }
}

// Whether the season has a stone for one more passage to be out of place.
pub fn Visit.has_free_stone(self) -> Bool {
  @season == :ordinary or @out_of_place.size < spare_stones
}

// Whether the season allows this passage to shift. Putting one back takes no stone.
spec fn Visit.allows_shift(self, passage: Passage) -> Bool {
  @season == :ordinary or @out_of_place.has(passage) or @out_of_place.size < 2
}

// Whether one of the lean season's spare stones is in use at this spot.
pub fn Visit.has_stone_at(self, spot: Spot) -> Bool {
  @season == :lean and spot is :passage(passage) and @out_of_place.has(passage)
}

// Whether a lean visit has a player on or a passage out of place. An ordinary one needs no tidying.
pub fn Visit.needs_tidying(self) -> Bool {
  claim result == (@season == :lean and not is_as_found(self))

  @season == :lean and (@maze.player_on() is not none or not @out_of_place.is_empty())
}

// Whether no player is on, and every passage is as it was when the party arrived.
pub spec fn is_as_found(visit: Visit) -> Bool {
  (every _, encounter in visit.maze.encounters { encounter.is_landmark })
    and every passage: Passage {
      visit.maze.walls.has(passage) == visit.first_walls.has(passage)
    }
}
