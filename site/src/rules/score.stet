// How well a visit went, and how well it could have gone.
import ./booking { Booking }
import ./notation
import ./parties { Party }
import ./seasons { Season }
import ./visit { Move, Visit, is_as_found }

pub table Laurel | title: Str {
  told           | "Every story told"
  unsuspected    | "Nobody suspected"
  home           | "Home by lamplight"
  tidy           | "Not a stone out of place"
}

// The laurels that can be earned in a season.
pub fn laurels_of(season: Season) -> List<Laurel> {
  Laurel.all.filter(laurel => laurel != :tidy or season == :lean)
}

// Doing nothing raises no suspicion either, so every laurel needs the stories to have been told.
pub fn has_earned(visit: Visit, laurel: Laurel) -> Bool {
  claim if result {
    visit.is_over() and every it in visit.visitors { it.story.has_turned() }
  }

  // A laurel is never given on one guest's account when another's says otherwise.
  claim every it in visit.visitors {
    if result and laurel == :unsuspected { it.mind.doubts.is_empty() }
  }

  claim every it in visit.visitors {
    if result and laurel == :home { it.is_home }
  }

  // Nor is one held back that was deserved.
  claim if visit.is_over() and every it in visit.visitors { it.story.has_turned() } {
    result == match laurel {
      :told => true
      :unsuspected => every it in visit.visitors { it.mind.doubts.is_empty() }
      :home => every it in visit.visitors { it.is_home }
      :tidy => visit.season == :lean and is_as_found(visit)
    }
  }

  if not visit.is_over() or not visit.is_every_story_told() { return false }
  match laurel {
    :told => true
    :unsuspected => visit.visitors.all(it => it.mind.suspicion() == :at_ease)
    :home => visit.is_everyone_home()
    :tidy => visit.season == :lean and not visit.needs_tidying()
  }
}

pub data Score { laurels: Int, labours: Int }

pub fn Score.of(visit: Visit) -> Score {
  claim result.laurels
    == [Laurel.told, :unsuspected, :home, :tidy].count(it => has_earned(visit, it))

  Score {
    laurels: Laurel.all.count(laurel => has_earned(visit, laurel)),
    labours: visit.labours_spent(),
  }
}

pub fn Score.beats(self, other: Score) -> Bool {
  // No saving in labours makes up for a laurel.
  claim if @laurels != other.laurels { result == (@laurels > other.laurels) }

  @laurels > other.laurels or (@laurels == other.laurels and @labours < other.labours)
}

// A way to earn every laurel, with the fewest labours that a long search could find.
pub fn model_answer(party: Party, season: Season = :ordinary) -> List<Move> {
  written = if season == :lean { lean_answer(party) } else { written_answer(party) }
  notation.read(written.replace(".", "walk"))
}

// The number of labours in the model answer.
pub fn par(booking: Booking) -> Int {
  model_answer(booking.party, season: booking.season).count(move => move is :change(_))
}

// Each dot is a step.
table written_answer(party: Party) -> Str {
  :coward   => ". bones@C3 . lion@B3 . poet@A4 . . . . ."
  :champion => ". . C1-C2 . . . D1-E1 sphinx@E1 . . . . . . . . ."
  :friends  => ". . supper@C1 . apple@F2 . . . . . E4-E5 . . . . . . . . ."
  :miser    => ". . . . lamb@C4 . hoard@E3 . . E2-E3 . . . . . . . . . . . . . . ."
  :mourners => ". C4-D4 . . shade@D2 E1-E2 . D4-E4 . . . . . . . . . . . . . . ."
  :legend   => ". . . bones@D4 . host@E4 . lamb@F3 . sphinx@F1 . poet@F2 . . . . . . . . . . . . ."
}

fn lean_answer(party: Party) -> Str {
  match party {
    :coward => """
      . C3-C4 bones@C1 . . . . C3-C4 D2-D3 . . . bones@off lion@D1 . . . . lion@off poet@A3 .
      . . . . D2-D3 poet@off .
      """
    :champion => ". . C1-C2 . . . D1-E1 sphinx@D1 . . . . . . . sphinx@off . C1-C2 D1-E1 ."
    :friends => """
      . supper@C2 . . . . . supper@off apple@F2 . . . . . . . apple@off . . . . . . . . . . .
      . . .
      """
    :miser => """
      . . . . . . . E2-E3 hoard@E4 . . . . . . hoard@off lamb@C4 . . . . . . lamb@off . . . .
      E2-E3 .
      """
    :mourners => """
      . C4-D4 . . . shade@D2 . E1-E2 . . . . E1-E2 D4-E4 . . . . . . . . shade@off . C4-D4
      D4-E4 .
      """
    :legend => """
      bones@B4 . . A2-A3 . . . . E1-F1 . . bones@off lamb@F2 . . . . lamb@off poet@D4 . . . .
      poet@off . . sphinx@B4 . . . . . . . . sphinx@off host@F2 . . . . . . host@off . A2-A3
      E1-F1 .
      """
  }
}
