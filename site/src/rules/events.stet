// What has happened in a visit, and what will happen if the host does nothing more.
import ./grid { Room }
import ./heroes { Beat, Hero, cue_for }
import ./mind { Doubt }
import ./story { Snag, Story }
import ./visit { Move, Visit }
import ./visitor { Visitor }

// How many steps ahead the host can foresee.
pub const foresight = 8

pub type Happening = doubted(Doubt) | played(Beat) | spoiled(Beat, Snag) | got_home
pub data Event { step: Int, hero: Hero, room: Room, happening: Happening }

// Everything of note so far, oldest first.
pub fn events_of(visit: Visit) -> List<Event> {
  // A guest never comes to an encounter that their story still needs without a word being said.
  claim every visitor in visit.visitors {
    accounts_for(result, visitor.story, visitor.story.scenes.size)
  }

  // And what's said of it is true.
  claim every event in result {
    any visitor in visit.visitors { is_true_of(event, visitor.story) }
  }

  visit.visitors.flat_map(events_for).sorted_by(event => event.step)
}

// Whether the events say what came of each such encounter before the `end` step.
spec fn accounts_for(events: [Event], story: Story, end: Int) -> Bool {
  every step in 0..end {
    every beat: Beat {
      if comes_to(story, step, beat) {
        any it in events {
          it.hero == story.hero and it.step == step and is_about(it.happening, beat)
        }
      }
    }
  }
}

spec fn is_about(happening: Happening, beat: Beat) -> Bool {
  happening is :played(told) | :spoiled(told, _) and told == beat
}

spec fn is_true_of(event: Event, story: Story) -> Bool {
  event.hero == story.hero and has_happened(event.happening, story, event.step)
}

spec fn has_happened(happening: Happening, story: Story, step: Int) -> Bool {
  match happening {
    :played(beat) => story.step_of(beat) == step
    :spoiled(beat, snag) => is_to_blame(story, step, beat, snag)
    :doubted(_) | :got_home => true
  }
}

// Whether the hero came into a room at this step, and it had the encounter for a beat that they
// hadn't yet played.
spec fn comes_to(story: Story, step: Int, beat: Beat) -> Bool {
  scene = story.scenes.get(step) else return false
  scene.encounter is not none
    and scene.encounter == cue_for(story.hero, beat).encounter
    and story.scenes.get(step - 1)?.room != scene.room
    and not (story.step_of(beat) is some(played) and played < step)
}

// Whether the hero came to the beat's encounter at this step, and it didn't play for this reason.
spec fn is_to_blame(story: Story, step: Int, beat: Beat, snag: Snag) -> Bool {
  scene = story.scenes.get(step) else return false
  company = cue_for(story.hero, beat).company
  is_due = every earlier: Beat {
    Int(earlier) >= Int(beat) or (story.step_of(earlier) is some(played) and played < step)
  }

  comes_to(story, step, beat) and story.step_of(beat) != step and match snag {
    :too_soon => not is_due
    :without(friend) => is_due and company == :beside(friend) and not scene.companions.has(friend)
    :beside(friend) => is_due and company == :away_from(friend) and scene.companions.has(friend)
  }
}

fn events_for(visitor: Visitor) -> List<Event> {
  claim accounts_for(result, visitor.story, visitor.story.scenes.size)
  claim every event in result { is_true_of(event, visitor.story) }

  var events = List<Event>()
  for step, scene in visitor.story.scenes {
    // Both claims hold of the steps so far.
    invariant accounts_for(events, visitor.story, step)
    invariant every event in events { is_true_of(event, visitor.story) }

    events.append(happenings_at(visitor, step)
      .map(happening => Event { step, hero: visitor.story.hero, room: scene.room, happening }))
  }

  events
}

fn happenings_at(visitor: Visitor, step: Int) -> List<Happening> {
  claim every beat: Beat {
    if comes_to(visitor.story, step, beat) { result.any(it => is_about(it, beat)) }
  }

  claim every it in result { has_happened(it, visitor.story, step) }

  story = visitor.story
  var happenings =
    visitor.mind.doubts.filter(it => it.step == step).map(it => Happening.doubted(it))
  if story.beat_at(step) is some(beat) { happenings.push(:played(beat)) }
  if is_arrival(visitor, step) {
    happenings.append(
      Beat.all.filter_map(beat => story.snag_at(step, beat).map(it => Happening.spoiled(beat, it)))
    )
  }

  if visitor.is_home and step == story.scenes.size - 1 { happenings.push(:got_home) }
  happenings
}

fn is_arrival(visitor: Visitor, step: Int) -> Bool {
  step == 0 or visitor.story.scenes[step - 1].room != visitor.story.scenes[step].room
}

// The rooms that a hero passes through in turn, leaving out the steps when they stand still.
pub data Trail { key hero: Hero, rooms: List<Room> }

pub fn trail_of(visitor: Visitor, from_step: Int) -> Trail {
  var rooms = List<Room>()
  for step, scene in visitor.story.scenes {
    if step >= from_step and rooms.last() != scene.room { rooms.push(scene.room) }
  }

  Trail { hero: visitor.hero(), rooms }
}

// The oil `runs_dry` if it gives out while someone is still inside.
pub data Forecast { trails: List<Trail>, events: List<Event>, runs_dry: Bool }

pub fn Forecast.of(visit: Visit) -> Forecast {
  later = visit.after(List.filled(foresight, Move.walk))
  Forecast {
    trails: later.visitors
      .map(it => trail_of(it, visit.step))
      .filter(trail => trail.rooms.size > 1),
    events: events_of(later).filter(event => event.step > visit.step),
    runs_dry: later.is_over() and not later.is_everyone_home(),
  }
}

// Whether a visitor's beat hasn't played, and won't in the `coming` events.
pub fn is_to_play(visitor: Visitor, beat: Beat, coming: [Event]) -> Bool {
  visitor.story.step_of(beat) is none
    and not coming.any(it => it.hero == visitor.hero() and it.happening == :played(beat))
}

// Whether all that remains is to tidy up, and the next step would end the visit.
pub fn is_last_chance_to_tidy(visit: Visit) -> Bool {
  visit.is_every_story_told() and visit.needs_tidying() and visit.after([:walk]).is_over()
}
