// Helpers that set up a visit or a guest for a test, or read one back. Their `moves` are schedules
// (schedule.stet), and they fail if the rules refuse one.
import ./grid { Room }
import ./heroes { Beat, Hero, cue_for }
import ./parties { Party }
import ./schedule
import ./seasons { Season }
import ./story { Scene }
import ./visit { Move, Visit }
import ./visitor { Visitor }

pub fn play_all(edit visit: Visit, moves: Str) {
  for move in schedule.read(moves) { visit.play(move) }
}

// How a visit stands after these moves.
pub fn visit_after(party: Party, season: Season, moves: Str) -> Visit {
  var visit = party.arrive(season: season)
  play_all(edit visit, moves)
  visit
}

// How a visit ends if the host makes these moves, and then leaves the party to walk.
pub fn ending_after(party: Party, season: Season, moves: Str) -> Visit {
  visit = visit_after(party, season, moves)
  visit.after(List.filled(visit.oil, Move.walk))
}

// The passages that are out of place, in the order of the gauges.
pub fn stones_of(visit: Visit) -> Text { visit.out_of_place.keys().map(it => it.name()).join(" ") }

// A guest who has had just these beats, all in one room.
pub fn guest_with(hero: Hero, beats: [Beat], room: Room = Room { x: 0, y: 0 }) -> Visitor {
  var guest = Visitor(hero, room)
  for beat in beats {
    cue = cue_for(hero, beat)
    companions: List<Hero> = if cue.company is :beside(friend) { [friend] } else { [] }
    expect guest.story.add(Scene { room, encounter: cue.encounter, companions }) == beat
  }

  guest
}
