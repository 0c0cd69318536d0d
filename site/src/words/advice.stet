// What the minotaur mutters to himself about what to do next.
import ../rules/encounters { Encounter }
import ../rules/events { Forecast, is_to_play }
import ../rules/heroes { Beat, Cue, cue_for }
import ../rules/visit { Visit }
import ../rules/visitor { Visitor }
import ./excuses { excuse }
import ./hope { gives_up, needs_absent_guest }
import ./spots { name_player, whereabouts }
import ./tales { describe_cue }
import ./tidying { last_jobs }
import ./warnings { lamp_warning, warning }

// He says the first of these things that applies.
pub fn advice(visit: Visit, forecast: Forecast, held: Encounter?) -> Text {
  // He never offers hope for a story that needs a guest who has gone home.
  claim if needs_absent_guest(visit) and not visit.is_over() and held is none { gives_up(result) }

  if visit.is_everyone_home() { return "They've gone. The post should be here any day." }
  if visit.is_over() {
    return "The lamps have gone out. I had better fetch them myself."
  }

  if held is some(player) { return way_to_place(player, visit) }
  if warning(visit, forecast) is some(text) { return text }
  if visit.is_every_story_told() { return lamp_warning(visit, forecast) else last_jobs(visit) }

  if visit.labours_left() == 0 {
    return "That's all I can manage for now. Let them take a step."
  }

  visit.visitors.filter_map(it => change_of_cast(visit, it, forecast)).first()
    else visit.visitors.filter_map(it => next_job(visit, it, forecast)).first()
    else lamp_warning(visit, forecast)
    else regret(visit)
    else "It's all going nicely. Let them take a step."
}

fn way_to_place(player: Encounter, visit: Visit) -> Text {
  if visit.in_the_way_of(player) is some((other, room)) {
    return "To bring on {player.phrase}, I must first send off {name_player(other, room)}."
  }

  if visit.maze.room_of(player) is some(room) and visit.watcher(:room(room)) is some(hero) {
    return excuse(:seen_by(hero, :room(room)), visit.season)
  }

  if not visit.has_labour_for(player) { return excuse(:no_labour_left, visit.season) }
  "Now to choose a dark room for {player.phrase}."
}

// Who has to go off in the lean season, if this visitor's story needs another player.
fn change_of_cast(visit: Visit, visitor: Visitor, forecast: Forecast) -> Text? {
  wanted = try next_cue(visitor, forecast)?.encounter
  if wanted.is_landmark { return none }
  (player, room) = try visit.in_the_way_of(wanted)
  job = "{visitor.hero().title} needs {wanted.phrase}, so I must first send off {name_player(player, room)}."

  // He mustn't seem to be calling a player off before their scene.
  waiting = visit.visitors.first_where(
    it => it.story.next_beat() is some(beat) and cue_for(it.hero(), beat).encounter == player
  ) else return job
  "{job} But {waiting.hero().title} has yet to play that scene."
}

// What to arrange next for this visitor.
fn next_job(visit: Visit, visitor: Visitor, forecast: Forecast) -> Text? {
  hero = visitor.hero()
  cue = try next_cue(visitor, forecast)
  if cue.encounter is some(player) and visit.maze.room_of(player) is none {
    return "{hero.title} needs {player.phrase}. I can pick from my company, and then choose a dark room on the way."
  }

  "{hero.title} has yet to meet {describe_cue(cue)}. A shifted wall or two might help."
}

// The cue for the first of a visitor's beats that has neither played nor been foreseen.
fn next_cue(visitor: Visitor, forecast: Forecast) -> Cue? {
  beat = try Beat.all.first_where(it => is_to_play(visitor, it, forecast.events))
  cue_for(visitor.hero(), beat)
}

fn regret(visit: Visit) -> Text? {
  doubter = try visit.visitors.first_where(it => it.mind.suspicion() != :at_ease)
  place = whereabouts(doubter.mind.doubts[0].spot)
  "The stories are in hand, but {doubter.hero().title} has noticed a change {place}. I could undo a few steps."
}
