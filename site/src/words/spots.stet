// Plain descriptions of the rooms and passages, for labels and hints.
import ../rules/encounters { Encounter }
import ../rules/exposure { Exposure }
import ../rules/grid { Passage, Room, Spot }
import ../rules/maze { Maze }
import ../rules/visit { Visit }

// Such as "between A1 and B1", or "at C3".
pub fn whereabouts(spot: Spot) -> Text {
  match spot {
    :passage(passage) => "between {passage.room.name()} and {passage.beyond().name()}"
    :room(room) => "at {room.name()}"
  }
}

// A player who is on, as the minotaur would put it. Such as "the lion at B3", or "myself at F2".
pub fn name_player(player: Encounter, room: Room) -> Text {
  who = if player == :host { "myself" } else { player.phrase }
  "{who} {whereabouts(:room(room))}"
}

pub fn name_passage(passage: Passage) -> Text { "the passage {whereabouts(:passage(passage))}" }

// Such as "this, that, and the other". It keeps the last comma, since a passage's name has an
// "and".
pub fn list_of(names: [Text]) -> Text {
  if names.size <= 1 { return names.join("") }
  "{names[..names.size - 1].join(", ")}, and {names[names.size - 1]}"
}

// Such as "Wall between A1 and B1", or "Room C3, the lion".
pub fn label_of(maze: Maze, spot: Spot) -> Text {
  match spot {
    :passage(_) => {
      kind = if maze.look(spot) == :wall { "Wall" } else { "Doorway" }
      "{kind} {whereabouts(spot)}"
    }
    :room(room) if room == maze.exit => "Room {room.name()}, the way out"
    :room(room) if maze.look(spot) is :holds(encounter) => "Room {room.name()}, {encounter.phrase}"
    :room(room) => "Room {room.name()}"
  }
}

// There's no tip where there's nothing to tell, so that tips don't keep covering the labyrinth.
pub fn tip_for(visit: Visit, spot: Spot, exposure: Exposure) -> Text? {
  label = label_of(visit.maze, spot)
  if visit.has_stone_at(spot) { return "{label}, out of place. {describe(exposure)}" }
  if exposure == :unknown and visit.maze.look(spot) is not :holds(_) { return none }
  "{label}. {describe(exposure)}"
}

fn describe(exposure: Exposure) -> Text {
  match exposure {
    :in_sight(hero) => "{hero.title} can see it."
    :mapped(hero) => "It's on {hero.title}'s map for good."
    :remembered(hero, steps) =>
      "{hero.title} will remember it for {steps.with_noun("more step", "more steps")}."
    :unknown => "Nobody has it in mind."
  }
}
