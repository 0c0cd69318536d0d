// What the minotaur says after a press of "Put everything back".
import ../rules/visit { Visit }
import ./spots { leftovers_of, list_of, name_passage, name_player }

// What went back between the visit `before` the press and `after` it, and what's still out.
pub fn account_of_press(before: Visit, after: Visit) -> Text {
  (deeds(before, after) + whats_left(after)).join(" ")
}

fn deeds(before: Visit, after: Visit) -> List<Text> {
  var done = List<Text>()
  if before.maze.player_on() is some((player, room)) and after.maze.player_on() is none {
    done.push("sent off {name_player(player, room)}")
  }

  passages = before.out_of_place.keys().filter(it => not after.out_of_place.has(it))
  if not passages.is_empty() { done.push("put back {list_of(passages.map(name_passage))}") }
  if done.is_empty() { [] } else { ["I {list_of(done)}."] }
}

// A sentence for each reason. What nobody can see only outlasts a press for want of a labour.
fn whats_left(visit: Visit) -> List<Text> {
  if not visit.needs_tidying() { return ["Everything is back."] }
  var by_reason = Map<Text, List<Text>>()
  for (spot, name) in leftovers_of(visit) {
    reason =
      visit.watcher(spot).map(hero => "in sight of {hero.title}") else "as I have no labour left"
    by_reason.get_or_insert(reason, []).push(name)
  }

  by_reason.map((reason, names) => "Still out, {reason}: {list_of(names)}.")
}
