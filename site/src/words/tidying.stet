// What the minotaur says of what's left to put back, and after a press of "Put everything back".
import ../rules/grid { Spot }
import ../rules/visit { Visit }
import ./spots { list_of, name_passage, name_player }

// The player who is on in a lean visit, and the passages that are out of place, with their names.
fn leftovers_of(visit: Visit) -> List<(Spot, Text)> {
  var players = List<(Spot, Text)>()
  if visit.maze.player_on() is some((player, room)) {
    players.push((:room(room), name_player(player, room)))
  }

  players + visit.out_of_place.keys().map(it => (Spot.passage(it), name_passage(it)))
}

pub fn name_leftovers(visit: Visit) -> Text { list_of(leftovers_of(visit).map(it => it.1)) }

// His advice once every story is told.
pub fn last_jobs(visit: Visit) -> Text {
  if not visit.needs_tidying() { return "Every story is told. Now to see them out." }
  "Every story is told. Still to put back: {name_leftovers(visit)}."
}

// What went back between the visit `before` the press and `after` it, and what's still out.
pub fn account_of_press(before: Visit, after: Visit) -> Text {
  (deeds(before, after) + whats_left(after)).join(" ")
}

fn deeds(before: Visit, after: Visit) -> List<Text> {
  var done = List<Text>()
  if before.maze.player_on() is some((player, room)) and after.maze.player_on() is none {
    done.push("sent off {name_player(player, room)}")
  }

  passages = before.out_of_place.keys().filter(it => not after.out_of_place.has(it))
  if not passages.is_empty() { done.push("put back {list_of(passages.map(name_passage))}") }
  if done.is_empty() { [] } else { ["I {list_of(done)}."] }
}

// A sentence for each reason. What nobody can see only outlasts a press for want of a labour.
fn whats_left(visit: Visit) -> List<Text> {
  if not visit.needs_tidying() { return ["Everything is back."] }
  var by_reason = Map<Text, List<Text>>()
  for (spot, name) in leftovers_of(visit) {
    reason =
      visit.watcher(spot).map(hero => "in sight of {hero.title}") else "as I have no labour left"
    by_reason.get_or_insert(reason, []).push(name)
  }

  by_reason.map((reason, names) => "Still out, {reason}: {list_of(names)}.")
}
