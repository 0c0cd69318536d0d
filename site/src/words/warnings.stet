// What the minotaur says when something has gone wrong, or is about to.
import ../rules/events { Event, Forecast, is_to_play }
import ../rules/heroes { Beat, Hero, cue_for }
import ../rules/visit { Visit }
import ./hope { gives_up, is_needed, needs_absent_guest }
import ./spots { whereabouts }
import ./tales { him_or_her }

// He warns of a guest's leaving this many steps ahead, and of a doubt as soon as it's foreseen.
const notice_of_leaving = 4

// The most pressing warning about the guests. What's already lost outranks what's to come.
pub fn warning(visit: Visit, forecast: Forecast) -> Text? {
  claim if needs_absent_guest(visit) { result is some(text) and gives_up(text) }

  gone_without_story(visit) else gone_while_needed(visit) else soonest_warning(visit, forecast)
}

// The forecast has its events in order of step, and then of the guest list.
fn soonest_warning(visit: Visit, forecast: Forecast) -> Text? {
  for event in forecast.events {
    text = coming_doubt(event, visit)
      else leaving_without_story(event, visit, forecast)
      else leaving_while_needed(event, visit, forecast)
      else continue
    return text
  }

  none
}

fn gone_without_story(visit: Visit) -> Text? {
  visitor = try visit.visitors.first_where(it => it.is_home and not it.story.has_turned())
  "{visitor.hero().title} has gone home without a story. I could undo a few steps."
}

fn gone_while_needed(visit: Visit) -> Text? {
  for friend in visit.visitors {
    if friend.is_home and who_needs(friend.hero(), visit, []) is some(hero) {
      return "{hero.title}'s story can't be finished now that {friend.hero().title} has gone home. I could undo a few steps."
    }
  }

  none
}

fn coming_doubt(event: Event, visit: Visit) -> Text? {
  :doubted(doubt) = event.happening else return none
  "Careful! In {time_until(event.step, visit)}, {event.hero.title} will notice a change {whereabouts(doubt.spot)}."
}

fn leaving_without_story(event: Event, visit: Visit, forecast: Forecast) -> Text? {
  if not is_leaving_soon(event, visit) { return none }
  leaver = try visit.visitors.first_where(it => it.hero() == event.hero)
  if not is_to_play(leaver, :witness, forecast.events) { return none }
  "In {time_until(event.step, visit)}, {event.hero.title} will reach the exit with no story. {way_to_stop_them(visit)}"
}

fn leaving_while_needed(event: Event, visit: Visit, forecast: Forecast) -> Text? {
  if not is_leaving_soon(event, visit) { return none }
  hero = try who_needs(event.hero, visit, forecast.events)
  "In {time_until(event.step, visit)}, {event.hero.title} will leave while {hero.title} still needs {him_or_her(event.hero)}."
}

// This one is ranked apart, since his advice on a story that's still to arrange comes before it.
pub fn lamp_warning(visit: Visit, forecast: Forecast) -> Text? {
  if not forecast.runs_dry { return none }
  "In {time_until(visit.oil, visit)}, the lamps will run dry with someone still inside."
}

// A remark that takes the place of his advice mustn't hide a warning.
pub fn with_warning(remark: Str, visit: Visit, forecast: Forecast) -> Text {
  claim if needs_absent_guest(visit) { gives_up(result) }

  text = warning(visit, forecast) else lamp_warning(visit, forecast) else return remark
  "{remark} {text}"
}

fn is_leaving_soon(event: Event, visit: Visit) -> Bool {
  event.happening == :got_home and event.step - visit.step <= notice_of_leaving
}

fn time_until(step: Int, visit: Visit) -> Text { (step - visit.step).with_noun("step", "steps") }

// Someone who will still have a beat to play beside this friend, once the `coming` events are over.
fn who_needs(friend: Hero, visit: Visit, coming: [Event]) -> Hero? {
  claim if coming.is_empty() { (result is not none) == is_needed(friend, visit) }

  visit.visitors
    .first_where(visitor => Beat.all.any(beat => {
      cue_for(visitor.hero(), beat).company == :beside(friend) and is_to_play(visitor, beat, coming)
    }))
    ?.hero()
}

fn way_to_stop_them(visit: Visit) -> Str {
  if not visit.has_free_stone() {
    "I would wall up a doorway, but both my stones are in use."
  } else if visit.labours_left() == 0 {
    "I would wall up a doorway, but I have no labour left."
  } else {
    "A click on a dark doorway would wall it up."
  }
}
