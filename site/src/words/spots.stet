// Plain descriptions of the rooms and passages, for labels and hints.
import ../rules/exposure { Exposure }
import ../rules/grid { Spot }
import ../rules/maze { Maze }

pub fn capitalized(text: Str) -> Text { text[..1].upper_ascii() + text[1..] }

// Such as "Wall between A1 and B1", or "Room C3, the lion".
pub fn label_of(maze: Maze, spot: Spot) -> Text {
  match spot {
    :passage(passage) => {
      kind = if maze.look(spot) == :wall { "Wall" } else { "Doorway" }
      "{kind} between {passage.room.name()} and {passage.beyond().name()}"
    }
    :room(room) if room == maze.exit => "Room {room.name()}, the way out"
    :room(room) if maze.look(spot) is :holds(encounter) => "Room {room.name()}, {encounter.phrase}"
    :room(room) => "Room {room.name()}"
  }
}

pub fn describe(exposure: Exposure) -> Text {
  match exposure {
    :in_sight(hero) => "{hero.title} can see it."
    :mapped(hero) => "It's on {hero.title}'s map for good."
    :remembered(hero, steps) =>
      "{hero.title} will remember it for {steps.with_noun("more step", "more steps")}."
    :unknown => "Nobody has it in mind."
  }
}
