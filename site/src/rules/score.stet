// How well a visit went, and how well it could have gone.
import ./booking { Booking }
import ./parties { Party }
import ./schedule
import ./seasons { Season }
import ./visit { Move, Visit, is_as_found }

pub table Laurel | title: Str {
  told           | "Every story told"
  unsuspected    | "Nobody suspected"
  home           | "Home by lamplight"
  tidy           | "Not a stone out of place"
}

// The laurels that can be earned in a season.
pub fn laurels_of(season: Season) -> List<Laurel> {
  Laurel.all.filter(laurel => laurel != :tidy or season == :lean)
}

// Doing nothing raises no suspicion either, so every laurel needs the stories to have been told.
pub fn has_earned(visit: Visit, laurel: Laurel) -> Bool {
  claim if result {
    visit.is_over() and every it in visit.visitors { it.story.has_turned() }
  }

  // A laurel is never given on one guest's account when another's says otherwise.
  claim every it in visit.visitors {
    if result and laurel == :unsuspected { it.mind.doubts.is_empty() }
  }

  claim every it in visit.visitors {
    if result and laurel == :home { it.is_home }
  }

  // Nor is one held back that was deserved.
  claim if visit.is_over() and every it in visit.visitors { it.story.has_turned() } {
    result == match laurel {
      :told => true
      :unsuspected => every it in visit.visitors { it.mind.doubts.is_empty() }
      :home => every it in visit.visitors { it.is_home }
      :tidy => visit.season == :lean and is_as_found(visit)
    }
  }

  if not visit.is_over() or not visit.is_every_story_told() { return false }
  match laurel {
    :told => true
    :unsuspected => visit.visitors.all(it => it.mind.suspicion() == :at_ease)
    :home => visit.is_everyone_home()
    :tidy => visit.season == :lean and not visit.needs_tidying()
  }
}

pub data Score { laurels: Int, labours: Int }

pub fn Score.of(visit: Visit) -> Score {
  claim result.laurels
    == [Laurel.told, :unsuspected, :home, :tidy].count(it => has_earned(visit, it))

  Score {
    laurels: Laurel.all.count(laurel => has_earned(visit, laurel)),
    labours: visit.labours_spent(),
  }
}

pub fn Score.beats(self, other: Score) -> Bool {
  // No saving in labours makes up for a laurel.
  claim if @laurels != other.laurels { result == (@laurels > other.laurels) }

  @laurels > other.laurels or (@laurels == other.laurels and @labours < other.labours)
}

// A way to earn every laurel, with the fewest labours that a long search could find.
pub fn model_answer(party: Party, season: Season = :ordinary) -> List<Move> {
  schedule.read(answer_schedule(party, season))
}

// The number of labours in the model answer.
pub fn par(booking: Booking) -> Int {
  model_answer(booking.party, season: booking.season).count(move => move is :change(_))
}

fn answer_schedule(party: Party, season: Season) -> Str {
  match (season, party) {
    (:ordinary, :coward) => "1: bones@C3 2: lion@B3 3: poet@A4 8:"
    (:ordinary, :champion) => "2: C1-C2 5: D1-E1 sphinx@E1 14:"
    (:ordinary, :friends) => "2: supper@C1 3: apple@F2 8: E4-E5 17:"
    (:ordinary, :miser) => "4: lamb@C4 5: hoard@E3 7: E2-E3 22:"
    (:ordinary, :mourners) => "1: C4-D4 3: shade@D2 E1-E2 4: D4-E4 19:"
    (:ordinary, :legend) => "3: bones@D4 4: host@E4 5: lamb@F3 6: sphinx@F1 7: poet@F2 20:"
    (:lean, :coward) => """
      1: C3-C4 bones@C1 5: C3-C4 D2-D3 8: bones@off lion@D1 12: lion@off poet@A3
      17: D2-D3 poet@off 18:
      """
    (:lean, :champion) => "2: C1-C2 5: D1-E1 sphinx@D1 12: sphinx@off 13: C1-C2 D1-E1 14:"
    (:lean, :friends) => "1: supper@C2 6: supper@off apple@F2 13: apple@off 27:"
    (:lean, :miser) => "7: E2-E3 hoard@E4 13: hoard@off lamb@C4 19: lamb@off 23: E2-E3 24:"
    (:lean, :mourners) => """
      1: C4-D4 4: shade@D2 5: E1-E2 9: E1-E2 D4-E4 17: shade@off 18: C4-D4 D4-E4 19:
      """
    (:lean, :legend) => """
      bones@B4 2: A2-A3 6: E1-F1 8: bones@off lamb@F2 12: lamb@off poet@D4 16: poet@off
      18: sphinx@B4 26: sphinx@off host@F2 32: host@off 33: A2-A3 E1-F1 34:
      """
  }
}
