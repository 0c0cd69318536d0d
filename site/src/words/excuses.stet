// What the minotaur says when the rules refuse a move.
import ../rules/seasons { Season }
import ../rules/visit { Refusal }
import ./spots { list_of, name_passage, name_player }

pub fn excuse(refusal: Refusal, season: Season) -> Text {
  match refusal {
    :visit_over => "The visit is over. I could undo a step, or start again."
    :out_of_bounds => "That's the outer wall, and it holds up the roof."
    :seen_by(hero, :passage(_)) => "Not while {hero.title} can see that passage."
    :seen_by(hero, :room(room)) => "Not while {hero.title} can see into {room.name()}."
    :room_taken => "That room is spoken for."
    :not_movable => "That's a landmark, and it stays put. I'll have to bring the guests to it."
    :already_on(player, room) =>
      "Only one of us can be on at a time, and just now that's {name_player(player, room)}."
    :no_stone_left(passages) => "Both my stones are in use, for {list_of(passages.map(name_passage))}. One has to go back first."
    :no_labour_left if season == :lean =>
      "Two labours a step is my limit. I should let them walk, or undo a change."
    :no_labour_left =>
      "Two labours a step is my limit. I should let them walk, or put something back."
    :nothing_goes_back => "I can't put anything back just now."
  }
}
