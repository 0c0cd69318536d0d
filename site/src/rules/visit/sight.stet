// The rule of sight: the host can never change a passage or a room while someone can see it.
part of visit

// The first visitor who can see this spot, if anyone can.
pub fn Visit.watcher(self, spot: Spot) -> Hero? {
  claim (result is none) == @visitors.all(visitor => not visitor.sees(@maze, spot))
  claim if result is some(hero) {
    any visitor in @visitors { visitor.story.hero == hero and visitor.sees(@maze, spot) }
  }

  @visitors.first_where(visitor => visitor.sees(@maze, spot))?.story.hero
}

fn Visit.check_unseen(self, spot: Spot) {
  if @watcher(spot) is some(hero) { fail Refusal.seen_by(hero, spot) }
}
