// What has happened in a visit, and what will happen if the host does nothing more.
import ./grid { Room }
import ./heroes { Beat, Hero, cue_for }
import ./mind { Doubt }
import ./story { Story }
import ./visit { Move, Visit }
import ./visitor { Visitor }

// How many steps ahead the host can foresee.
pub const foresight = 8

pub type Happening = doubted(Doubt) | played(Beat) | too_soon(Beat) | got_home
pub data Event { step: Int, hero: Hero, room: Room, happening: Happening }

// Everything of note so far, oldest first.
pub fn events_of(visit: Visit) -> List<Event> {
  // A guest never comes to an encounter that their story still needs without a word being said.
  claim every visitor in visit.visitors {
    every step in 0..visitor.story.scenes.size {
      every beat: Beat {
        if comes_to(visitor.story, step, beat) {
          any it in result {
            (it.hero, it.step) == (visitor.story.hero, step)
              and (it.happening == :played(beat) or it.happening == :too_soon(beat))
          }
        }
      }
    }
  }

  visit.visitors.flat_map(events_for).sorted_by(event => event.step)
}

// Whether the hero came into a room at this step, and it had the encounter for a beat that they
// hadn't yet played.
spec fn comes_to(story: Story, step: Int, beat: Beat) -> Bool {
  scene = story.scenes.get(step) else return false
  scene.encounter is not none
    and scene.encounter == cue_for(story.hero, beat).encounter
    and story.scenes.get(step - 1)?.room != scene.room
    and not (story.step_of(beat) is some(played) and played < step)
}

fn events_for(visitor: Visitor) -> List<Event> {
  story = visitor.story
  var events = List<Event>()
  for step, scene in story.scenes {
    var happenings =
      visitor.mind.doubts.filter(it => it.step == step).map(it => Happening.doubted(it))
    if story.beat_at(step) is some(beat) { happenings.push(:played(beat)) }
    if story.spoiled_at(step) is some(beat) and is_arrival(visitor, step) {
      happenings.push(:too_soon(beat))
    }

    if visitor.is_home and step == story.scenes.size - 1 { happenings.push(:got_home) }
    for happening in happenings {
      events.push(Event { step, hero: story.hero, room: scene.room, happening })
    }
  }

  events
}

fn is_arrival(visitor: Visitor, step: Int) -> Bool {
  step == 0 or visitor.story.scenes[step - 1].room != visitor.story.scenes[step].room
}

// The rooms that a hero passes through in turn, leaving out the steps when they stand still.
pub data Trail { key hero: Hero, rooms: List<Room> }

pub fn trail_of(visitor: Visitor, from_step: Int) -> Trail {
  var rooms = List<Room>()
  for step, scene in visitor.story.scenes {
    if step >= from_step and rooms.last() != scene.room { rooms.push(scene.room) }
  }

  Trail { hero: visitor.hero(), rooms }
}

// The oil `runs_dry` if it gives out while someone is still inside.
pub data Forecast { trails: List<Trail>, events: List<Event>, runs_dry: Bool }

pub fn Forecast.of(visit: Visit) -> Forecast {
  later = visit.after(List.filled(foresight, Move.walk))
  Forecast {
    trails: later.visitors
      .map(it => trail_of(it, visit.step))
      .filter(trail => trail.rooms.size > 1),
    events: events_of(later).filter(event => event.step > visit.step),
    runs_dry: later.is_over() and not later.is_everyone_home(),
  }
}
