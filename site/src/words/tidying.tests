import ../rules/meddling { tidying_moves }
import ../rules/parties { Party }
import ../rules/referee { refereed }
import ../rules/staging { visit_after }
import ./reading { names_spot }

fn account_after(party: Party, moves: Str) -> Text {
  visit = visit_after(party, :lean, moves)
  account_of_press(visit, visit.after([:put_everything_back]))
}

test "he names all that he put back, which may be himself" {
  expect account_after(:mourners, "shade@D2 C4-D4 1: E1-E2")
    == "I sent off the shade at D2, and put back the passage between C4 and D4, "
      + "and the passage between E1 and E2. Everything is back."
  expect account_after(:legend, "host@F2") == "I sent off myself at F2. Everything is back."
}

test "he says why the rest is still out, and gives sight before labours" {
  moves = "2: C1-C2 5: D1-E1 sphinx@D1"
  expect account_after(:champion, "{moves} 12: back")
    == "Still out, as I have no labour left: the passage between D1 and E1."
  expect account_after(:champion, "{moves} 11:")
    == "I sent off the sphinx at D1, and put back the passage between C1 and C2. "
      + "Still out, in sight of Kallisto: the passage between D1 and E1."
  expect account_after(:champion, "{moves} 8:")
    == "Still out, in sight of Kallisto: the sphinx at D1, the passage between C1 and C2, "
      + "and the passage between D1 and E1."
}

// The spots that are named in the sentences which start this way.
fn named_in(text: Str, start: Str, spots: [Spot]) -> Set<Spot> {
  sentences = text.split_text(". ").list().filter(it => it.starts_with(start))
  Set.of(spots.filter(spot => sentences.any(it => names_spot(it, spot))))
}

test "he names just what the referee says went back, is in sight, or has no labour left for it" {
  set_time_limit(120s)
  var watched = 0, unpaid = 0, cleared = 0
  for party in Party.all {
    for seed in 0..30 {
      var visit = party.arrive(season: :lean), referee = refereed(party, [], season: :lean)
      spots = visit.maze.spots()
      for move in tidying_moves(party, u32(seed)) {
        if visit.is_over() { break }
        (before, was_out) = (copy visit, referee.still_out())
        visit = visit.after([move])
        referee.play(move)
        if move != :put_everything_back or was_out.is_empty() { continue }
        (text, out) = (account_of_press(before, visit), referee.still_out())
        (seen, unseen) =
          (out.filter(it => referee.is_watched(it)), out.filter(it => not referee.is_watched(it)))
        expect named_in(text, "I ", spots) == Set.of(was_out.filter(it => not out.has(it)))
        expect named_in(text, "Still out, in sight", spots) == Set.of(seen)
        expect named_in(text, "Still out, as I have no labour", spots) == Set.of(unseen)
        expect unseen.is_empty() or referee.labours_for(referee.maze) == 2
        expect text.contains("Everything is back") == out.is_empty()
        watched += seen.size
        unpaid += unseen.size
        if out.is_empty() { cleared += 1 }
      }
    }
  }

  expect watched > 0 and unpaid > 0 and cleared > 0
}
