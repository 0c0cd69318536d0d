import ../rules/meddling { drawn_moves }
import ../rules/referee { refereed }
import ../rules/staging { ending_after, visit_after }
import ./reading { names_spot, repeats_in }

fn whole(letter: Letter) -> Text { "{letter.paragraphs.join(" ")} {letter.postscript}" }

test "he names what he didn't put back, and not what he did" {
  visit = visit_after(:mourners, :lean, "1: C4-D4 4: shade@D2 5: E1-E2 9: C4-D4 D4-E4 32:")
  expect company_letter(:mourners, visit).paragraphs[1..] == [
    "Every story was told. She has said her goodbye, and he has named the day.",
    "I confess that I didn't put back the shade at D2, the passage between E1 and E2, and the passage between D4 and E4.",
  ]
}

test "he says what he didn't put back even if no story was told, and it may be himself" {
  visit = ending_after(:legend, :lean, "host@A1")
  paragraphs = company_letter(:legend, visit).paragraphs
  expect paragraphs[1].starts_with("Not every story was told.")
  expect paragraphs[2] == "I confess that I didn't put back myself at A1."
}

test "each party's letter has lines of its own" {
  lines = Party.all.map(lines_for)
    .flat_map(it => [it.greeting, it.opening, it.told, it.untold, it.epithet, it.postscript])
  expect Set.of(lines.map(it => Text(it))).size == 6 * 6
}

test "his letter agrees with the referee, and repeats no sentence" (seed: u32) {
  party = each(Party.all)
  moves = drawn_moves(party, seed, season: :lean)
  referee = refereed(party, moves, season: :lean)
  text = whole(company_letter(party, party.arrive(season: :lean).after(moves)))

  is_told = referee.guests.all(it => it.beats.size == 3)
  expect (text.contains("Every story was told"), text.contains("Not every story"))
    == (is_told, not is_told)

  still_out = referee.still_out()
  expect Set.of(referee.maze.spots().filter(it => names_spot(text, it))) == Set.of(still_out)
  expect (text.contains("Everything is back"), text.contains("I didn't put back"))
    == (still_out.is_empty(), not still_out.is_empty())

  // "I left out the sphinx" would read as if he had skipped her scene.
  expect not text.contains("left out")
  expect repeats_in(text) == []
}
