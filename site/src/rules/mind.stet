// What one visitor believes about the labyrinth, and the doubts that come of being wrong.
import ./grid { Spot }
import ./maze { Look }

// Something that a visitor sees. If they ink it on their map, they'll know it for good.
pub data Sighting { spot: Spot, look: Look, is_inked: Bool = false }

// The last that a visitor saw of a spot.
pub data Note { look: Look, step: Int, is_inked: Bool }

// A time when the labyrinth contradicted the map, or else the memory.
pub data Doubt { spot: Spot, believed: Look, found: Look, step: Int, was_inked: Bool }

// What isn't on the map is remembered for `span` steps after it was last seen.
pub type Mind {
  pub readonly span: Int,
  pub readonly notes: Map<Spot, Note> = Map(),
  pub readonly doubts: List<Doubt> = [],
}
  claim every doubt in @doubts { doubt.believed != doubt.found }

pub fn Mind.new(span: Int) -> Mind { Mind { span } }

// What the visitor still knows of a spot at this step, by map or by memory.
pub fn Mind.recall(self, spot: Spot, step: Int) -> Note? {
  note = try @notes.get(spot)
  if note.is_inked or step - note.step <= @span { note } else { none }
}

pub fn Mind.has_inked(self, spot: Spot) -> Bool { @notes.get(spot) is some(note) and note.is_inked }

// The doubt that's due if a spot is `found` to differ from what the map or an unfaded memory has
// there. The claims about doubts rest on this, so keep it apart from the code that it judges.
pub spec fn Mind.contradiction(self, spot: Spot, found: Look, step: Int) -> Doubt? {
  note = @notes.get(spot) else return none
  is_known = note.is_inked or step <= note.step + @span
  if not is_known or note.look == found { return none }
  Doubt { spot, believed: note.look, found, step, was_inked: note.is_inked }
}

// The doubt that a sighting would raise, if any.
pub fn Mind.doubt_of(self, sighting: Sighting, step: Int) -> Doubt? {
  claim result == @contradiction(sighting.spot, sighting.look, step)

  note = try @recall(sighting.spot, step)
  if note.look == sighting.look { return none }
  Doubt {
    spot: sighting.spot,
    believed: note.look,
    found: sighting.look,
    step,
    was_inked: note.is_inked,
  }
}

// Compares what's in sight with what was believed, and then believes what's in sight. This is the
// only function that can add a doubt.
pub fn Mind.observe(edit self, sightings: [Sighting], step: Int) {
  claim @doubts
    == old @doubts + sightings.filter_map(it => (old self).contradiction(it.spot, it.look, step))
  claim if sightings.all_distinct(it => it.spot) {
    @doubts[old @doubts.size..].all_distinct(it => it.spot)
  }

  claim every it in sightings {
    if (old self).contradiction(it.spot, it.look, step) is some(doubt) {
      @doubts[old @doubts.size..].has(doubt)
    }
  }

  // Every note is either as it was, or is of something just seen.
  claim every spot, note in @notes { is_old_or_seen(old @notes, sightings, step, spot, note) }

  // The map is corrected, but nothing is ever rubbed off it.
  claim every spot, note in old @notes {
    if note.is_inked { @has_inked(spot) }
  }

  // All that's seen is noted, and nothing else is touched.
  claim if sightings.all_distinct(it => it.spot) {
    every it in sightings { @notes.get(it.spot) == note_of(old @notes, it, step) }
  }

  claim every spot: Spot {
    sightings.any(it => it.spot == spot) or @notes.get(spot) == (old @notes).get(spot)
  }

  claim @span == old @span

  proof one_doubt_to_a_spot(self, sightings, step)
  raised = sightings.filter_map(it => @doubt_of(it, step))
  @doubts.append(raised)
  for at, sighting in sightings {
    invariant if sightings.all_distinct(it => it.spot) {
      every it in sightings[..at] { @notes.get(it.spot) == note_of(old @notes, it, step) }
    }

    invariant every spot: Spot {
      sightings[..at].any(it => it.spot == spot) or @notes.get(spot) == (old @notes).get(spot)
    }

    invariant every spot, note in @notes { is_old_or_seen(old @notes, sightings, step, spot, note) }

    is_inked = sighting.is_inked or @has_inked(sighting.spot)
    @notes[sighting.spot] = Note { look: sighting.look, step, is_inked }
  }
}

proof fn one_doubt_to_a_spot(mind: Mind, sightings: [Sighting], step: Int) {
  claim if sightings.all_distinct(it => it.spot) {
    sightings
      .filter_map(it => mind.contradiction(it.spot, it.look, step))
      .all_distinct(it => it.spot)
  }

  if sightings.size > 0 {
    one_doubt_to_a_spot(mind, sightings[..sightings.size - 1], step)
  }
}

spec fn note_of(earlier: Map<Spot, Note>, sighting: Sighting, step: Int) -> Note {
  was_inked = earlier.get(sighting.spot) is some(note) and note.is_inked
  Note { look: sighting.look, step, is_inked: sighting.is_inked or was_inked }
}

spec fn is_old_or_seen(
  earlier: Map<Spot, Note>,
  sightings: [Sighting],
  step: Int,
  spot: Spot,
  note: Note,
) -> Bool {
  earlier.get(spot) == note
    or (note.step == step and any it in sightings { it.spot == spot and it.look == note.look })
}

pub table Suspicion | label: Str {
  at_ease           | "Suspects nothing"
  uneasy            | "Uneasy"
  certain           | "Knows it's arranged"
}

// One oddity can be blamed on bad light, but two can't.
pub fn Mind.suspicion(self) -> Suspicion {
  claim (result == :at_ease) == @doubts.is_empty()
  claim (result == :certain) == (@doubts.size >= 2)

  match @doubts.size {
    0 => :at_ease
    1 => :uneasy
    else => :certain
  }
}
