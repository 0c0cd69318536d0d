// What the minotaur mutters to himself about what to do next.
import ../rules/encounters { Encounter }
import ../rules/events { Event, Forecast }
import ../rules/heroes { Beat, Cue, Hero, cue_for }
import ../rules/seasons { Season }
import ../rules/visit { Refusal, Visit }
import ../rules/visitor { Visitor }
import ./spots { list_of, name_leftovers, name_passage, name_player, whereabouts }

pub fn excuse(refusal: Refusal, season: Season) -> Text {
  match refusal {
    :visit_over => "The visit is over. I could undo a step, or start again."
    :out_of_bounds => "That's the outer wall, and it holds up the roof."
    :seen_by(hero, :passage(_)) => "Not while {hero.title} can see that passage."
    :seen_by(hero, :room(room)) => "Not while {hero.title} can see into {room.name()}."
    :room_taken => "That room is spoken for."
    :not_movable => "That's a landmark, and it stays put. I'll have to bring the guests to it."
    :already_on(player, room) =>
      "Only one of us can be on at a time, and just now that's {name_player(player, room)}."
    :no_stone_left(passages) => "Both my stones are in use, for {list_of(passages.map(name_passage))}. One has to go back first."
    :no_labour_left if season == :lean =>
      "Two labours a step is my limit. I should let them walk, or undo a change."
    :no_labour_left =>
      "Two labours a step is my limit. I should let them walk, or put something back."
    :nothing_goes_back => "I can't put anything back just now."
  }
}

// Whether someone has a beat still to play that calls for this friend.
spec fn is_needed(friend: Hero, visit: Visit) -> Bool {
  any visitor in visit.visitors {
    any beat: Beat {
      visitor.story.step_of(beat) is none
        and cue_for(visitor.story.hero, beat).company == :beside(friend)
    }
  }
}

spec fn needs_absent_guest(visit: Visit) -> Bool {
  any friend in visit.visitors { friend.is_home and is_needed(friend.story.hero, visit) }
}

spec fn gives_up(text: Str) -> Bool {
  text.contains(" has gone home") and text.ends_with("I could undo a few steps.")
}

pub fn advice(visit: Visit, forecast: Forecast, held: Encounter?) -> Text {
  // He never offers hope for a story that needs a guest who has gone home.
  claim if needs_absent_guest(visit) and not visit.is_over() and held is none { gives_up(result) }

  if visit.is_everyone_home() { return "They've gone. The post should be here any day." }
  if visit.is_over() {
    return "The lamps have gone out. I had better fetch them myself."
  }

  if held is some(player) { return way_to_place(player, visit) }
  if warning(visit, forecast) is some(text) { return text }
  if visit.is_every_story_told() { return lamp_warning(visit, forecast) else last_jobs(visit) }

  if visit.labours_left() == 0 {
    return "That's all I can manage for now. Let them take a step."
  }

  visit.visitors.filter_map(it => change_of_cast(visit, it, forecast)).first()
    else visit.visitors.filter_map(it => next_job(visit, it, forecast)).first()
    else lamp_warning(visit, forecast)
    else regret(visit)
    else "It's all going nicely. Let them take a step."
}

// A remark that takes the place of his advice mustn't hide a warning.
pub fn with_warning(remark: Str, visit: Visit, forecast: Forecast) -> Text {
  claim if needs_absent_guest(visit) { gives_up(result) }

  text = warning(visit, forecast) else lamp_warning(visit, forecast) else return remark
  "{remark} {text}"
}

fn way_to_place(player: Encounter, visit: Visit) -> Text {
  if visit.in_the_way_of(player) is some((other, room)) {
    return "To bring on {player.phrase}, I must first send off {name_player(other, room)}."
  }

  if visit.maze.room_of(player) is some(room) and visit.watcher(:room(room)) is some(hero) {
    return excuse(:seen_by(hero, :room(room)), visit.season)
  }

  if not visit.has_labour_for(player) { return excuse(:no_labour_left, visit.season) }
  "Now to choose a dark room for {player.phrase}."
}

fn last_jobs(visit: Visit) -> Text {
  if not visit.needs_tidying() { return "Every story is told. Now to see them out." }
  "Every story is told. Still to put back: {name_leftovers(visit)}."
}

fn lamp_warning(visit: Visit, forecast: Forecast) -> Text? {
  if not forecast.runs_dry { return none }
  soon = (visit.oil - visit.step).with_noun("step", "steps")
  "In {soon}, the lamps will run dry with someone still inside."
}

fn regret(visit: Visit) -> Text? {
  doubter = try visit.visitors.first_where(it => it.mind.suspicion() != :at_ease)
  place = whereabouts(doubter.mind.doubts[0].spot)
  "The stories are in hand, but {doubter.hero().title} has noticed a change {place}. I could undo a few steps."
}

fn warning(visit: Visit, forecast: Forecast) -> Text? {
  claim if needs_absent_guest(visit) { result is some(text) and gives_up(text) }

  if visit.visitors.first_where(it => it.is_home and not it.story.has_turned()) is some(visitor) {
    return "{visitor.hero().title} has gone home without a story. I could undo a few steps."
  }

  for friend in visit.visitors {
    if friend.is_home and who_needs(friend.hero(), visit, []) is some(hero) {
      return "{hero.title}'s story can't be finished now that {friend.hero().title} has gone home. I could undo a few steps."
    }
  }

  for event in forecast.events {
    soon = (event.step - visit.step).with_noun("step", "steps")
    if event.happening is :doubted(doubt) {
      return "Careful! In {soon}, {event.hero.title} will notice a change {whereabouts(doubt.spot)}."
    }

    if event.happening != :got_home or event.step - visit.step > 4 { continue }
    if not will_have_turned(visit, forecast, event) {
      return "In {soon}, {event.hero.title} will reach the exit with no story. {way_to_stop_them(visit)}"
    }

    if who_needs(event.hero, visit, forecast.events) is some(hero) {
      return "In {soon}, {event.hero.title} will leave while {hero.title} still needs {him_or_her(event.hero)}."
    }
  }

  none
}

fn way_to_stop_them(visit: Visit) -> Str {
  if not visit.has_free_stone() {
    "I would wall up a doorway, but both my stones are in use."
  } else if visit.labours_left() == 0 {
    "I would wall up a doorway, but I have no labour left."
  } else {
    "A click on a dark doorway would wall it up."
  }
}

table him_or_her(hero: Hero) -> Str {
  :philon or :kreon or :nikias or :drakon or :theseus               => "him"
  :kallisto or :ianthe or :melitta or :chloe or :myrrine or :phoebe => "her"
}

// Someone who will still have a beat to play beside this friend, once the `coming` events are over.
fn who_needs(friend: Hero, visit: Visit, coming: [Event]) -> Hero? {
  claim if coming.is_empty() { (result is not none) == is_needed(friend, visit) }

  visit.visitors
    .first_where(visitor => Beat.all.any(beat => {
      cue_for(visitor.hero(), beat).company == :beside(friend) and is_to_play(visitor, beat, coming)
    }))
    ?.hero()
}

// Whether a beat hasn't played, and won't in the `coming` events.
fn is_to_play(visitor: Visitor, beat: Beat, coming: [Event]) -> Bool {
  visitor.story.step_of(beat) is none
    and not coming.any(it => it.hero == visitor.hero() and it.happening == :played(beat))
}

fn will_have_turned(visit: Visit, forecast: Forecast, event: Event) -> Bool {
  visit.visitors.any(it => it.hero() == event.hero and it.story.has_turned())
    or forecast.events.any(it => it.hero == event.hero and it.happening == :played(:witness))
}

// The cue for the first of a visitor's beats that has neither played nor been foreseen.
fn next_cue(visitor: Visitor, forecast: Forecast) -> Cue? {
  beat = try Beat.all.first_where(it => is_to_play(visitor, it, forecast.events))
  cue_for(visitor.hero(), beat)
}

// Who has to go off in the lean season, if this visitor's story needs another player.
fn change_of_cast(visit: Visit, visitor: Visitor, forecast: Forecast) -> Text? {
  wanted = try next_cue(visitor, forecast)?.encounter
  if wanted.is_landmark { return none }
  (player, room) = try visit.in_the_way_of(wanted)
  job = "{visitor.hero().title} needs {wanted.phrase}, so I must first send off {name_player(player, room)}."

  // He mustn't seem to be calling a player off before their scene.
  waiting = visit.visitors.first_where(
    it => it.story.next_beat() is some(beat) and cue_for(it.hero(), beat).encounter == player
  ) else return job
  "{job} But {waiting.hero().title} has yet to play that scene."
}

// What to arrange next for this visitor.
fn next_job(visit: Visit, visitor: Visitor, forecast: Forecast) -> Text? {
  hero = visitor.hero()
  cue = try next_cue(visitor, forecast)
  if cue.encounter is some(player) and visit.maze.room_of(player) is none {
    return "{hero.title} needs {player.phrase}. I can pick from my company, and then choose a dark room on the way."
  }

  "{hero.title} has yet to meet {describe_cue(cue)}. A shifted wall or two might help."
}

// Such as "the lost lamb, without Chloe".
pub fn describe_cue(cue: Cue) -> Text {
  match (cue.encounter, cue.company) {
    (some(encounter), :anyone) => encounter.phrase
    (some(encounter), :beside(hero)) => "{encounter.phrase}, with {hero.title}"
    (some(encounter), :away_from(hero)) => "{encounter.phrase}, without {hero.title}"
    (none, :beside(hero)) => "{hero.title} again"
    (none, _) => "anyone"
  }
}
