// The rule of sight: the host can never change a passage or a room while someone can see it.
part of visit

// Whether all that these visitors could see `before` looks the same `after`. The Visit type, each
// change and each move claim this, so keep it apart from the code that it judges.
spec fn keeps_all_in_sight(visitors: [Visitor], before: Maze, after: Maze) -> Bool {
  every visitor in visitors {
    every spot: Spot {
      if visitor.sees(before, spot) { after.look(spot) == before.look(spot) }
    }
  }
}

// The first visitor who can see this spot, if anyone can.
pub fn Visit.watcher(self, spot: Spot) -> Hero? {
  claim (result is none) == @visitors.all(visitor => not visitor.sees(@maze, spot))
  claim if result is some(hero) {
    any visitor in @visitors { visitor.story.hero == hero and visitor.sees(@maze, spot) }
  }

  @visitors.first_where(visitor => visitor.sees(@maze, spot))?.story.hero
}

fn Visit.check_unseen(self, spot: Spot) {
  if @watcher(spot) is some(hero) { fail Refusal.seen_by(hero, spot) }
}
