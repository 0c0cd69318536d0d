// The warnings, as they come through the minotaur's advice.
import test_tabs { css, open_tab }
import ../helpers { open_lean, perform, text_of, walk_to_the_end }
import ../rules/meddling { one_sided_visit }
import ../rules/parties { Party, heroes_of }
import ../rules/seasons { Season }
import ../rules/visit { Move }
import ./advice { advice }
import ./reading { advice_after }

// Theseus has his story and goes home at step 20. The poet and the sphinx leave Phoebe lacking only
// her witness.
const theseus_alone = "bones@B4 lamb@F3 1: host@C2 E1-F1"
const all_but_phoebes_witness = "{theseus_alone} 4: poet@E4 6: sphinx@D5"

const too_late_for_phoebe =
  "Phoebe's story can't be finished now that Theseus has gone home. I could undo a few steps."

test "he warns that Theseus is leaving while Phoebe needs him, and then gives up on her story" {
  step = each(15..=31)
  expect advice_after(:legend, :ordinary, "{all_but_phoebes_witness} {step}:") == match step {
    15 => "Phoebe has yet to meet Theseus again. A shifted wall or two might help."
    16..=18 => "In {20 - step} steps, Theseus will leave while Phoebe still needs him."
    19 => "In 1 step, Theseus will leave while Phoebe still needs him."
    else => too_late_for_phoebe
  }
}

test "he doesn't ask for the poet once it's a later beat that can't be played" {
  expect advice_after(:legend, :ordinary, "{theseus_alone} 20:") == too_late_for_phoebe
}

test "if whoever is needed has left with no story, he says that" {
  expect advice_after(:legend, :lean, "bones@B4 1: E1-F1 4: bones@off host@C2 20:")
    == "Theseus has gone home without a story. I could undo a few steps."
}

test "of two guests who will leave together, he speaks of the first on the list" {
  expect advice_after(:mourners, :ordinary, "1: C4-D4 3: shade@D2 E1-E2 11:")
    == "In 4 steps, Myrrine will leave while Nikias still needs her."
}

// Each guest who has a beat to play beside a friend who has gone home, with that friend.
fn left_behind(visit: Visit) -> List<(Hero, Hero)> {
  var pairs = List<(Hero, Hero)>()
  for visitor in visit.visitors {
    next = visitor.story.next_beat() else continue
    for beat in Beat.all[Int(next)..] {
      :beside(friend) = cue_for(visitor.hero(), beat).company else continue
      if visit.visitors.any(it => it.hero() == friend and it.is_home) {
        pairs.push((visitor.hero(), friend))
      }
    }
  }

  pairs
}

fn names_a_pair(text: Str, pairs: [(Hero, Hero)]) -> Bool {
  pairs.any(((hero, friend)) => text.contains(hero.title) and text.contains(friend.title))
}

fn has_left_storyless(visit: Visit) -> Bool {
  visit.visitors.any(it => it.is_home and it.story.next_beat() is not none)
}

fn doubts_in(visit: Visit) -> Int { visit.visitors.sum(it => it.mind.doubts.size) }

// Checks what he says of guests who are needed, by taking the next four steps one at a time.
fn expect_no_false_hope(text: Str, visit: Visit) {
  if has_left_storyless(visit) {
    expect text.contains("has gone home without a story. I could undo a few steps.")
    return
  }

  expect text.contains("can't be finished") == not left_behind(visit).is_empty()
  if text.contains("can't be finished") {
    expect names_a_pair(text, left_behind(visit)) and text.contains("undo")
    return
  }

  for steps in 1..=4 {
    later = visit.after(List.filled(steps, Move.walk))
    has_other_warning = has_left_storyless(later) or doubts_in(later) > doubts_in(visit)
    if left_behind(later).is_empty() and not has_other_warning { continue }
    expect text.contains("In {steps} step")
    if text.contains("still needs") or not has_other_warning {
      expect names_a_pair(text, left_behind(later)) and text.contains("still needs")
    }

    return
  }

  expect not text.contains("still needs")
}

test "he warns of a guest's leaving, and then gives up, just when another still needs them" {
  set_time_limit(120s)
  var warned = Set<(Party, Season)>(), given_up = Set<(Party, Season)>()
  for party in Party.all {
    for season in Season.all {
      for seed in 0..60 {
        favourite = heroes_of(party)[seed % heroes_of(party).size]
        for visit in one_sided_visit(party, season, favourite, u32(seed)) {
          text = advice(visit, Forecast.of(visit), none)
          expect_no_false_hope(text, visit)
          if text.contains("still needs") { warned.add((party, season)) }
          if text.contains("can't be finished") { given_up.add((party, season)) }
        }
      }
    }
  }

  expect Season.all.all(it => warned.has((:legend, it)) and given_up.has((:legend, it)))
}

test "undoing brings back the warning that Theseus is leaving, in time to keep him" with test_tabs {
  tab = open_tab("/?party=legend")
  perform(tab, "bones@B4 lamb@F3 1: host@C2 E1-F1 4: poet@E4 6: sphinx@D5 20:")
  expect text_of(tab, "#advice").starts_with("Phoebe's story can't be finished")
  for _ in 0..4 { tab.click("Undo") }
  expect text_of(tab, "#advice") == "In 4 steps, Theseus will leave while Phoebe still needs him."
  perform(tab, "bones@D4")
  expect not text_of(tab, "#advice").contains("will leave")
  walk_to_the_end(tab)
  tab.click("Diary")
  expect text_of(tab, ".diary li").contains("Step 30. Phoebe tells the story")
  tab.click("Read the letters")
  expect tab.count(css("li.earned")) == 2
}

test "he only suggests walling up the exit when he has a stone for it" with test_tabs {
  tab = open_lean(:coward)
  stones = "I would wall up a doorway, but both my stones are in use."
  perform(tab, "1: A1-B1 D1-E1")
  expect text_of(tab, "#advice") == "In 3 steps, Philon will reach the exit with no story. {stones}"
  perform(tab, "walk")
  warning = "In 2 steps, Philon will reach the exit with no story."
  expect text_of(tab, "#advice") == "{warning} {stones}"
  perform(tab, "D1-E1")
  expect text_of(tab, "#advice") == "{warning} A click on a dark doorway would wall it up."
}

test "he only suggests walling up the exit when he has a labour for it" with test_tabs {
  tab = open_tab("/?party=coward")
  warning = "In 3 steps, Philon will reach the exit with no story."
  perform(tab, "1: A1-B1 D1-E1")
  expect text_of(tab, "#advice")
    == "{warning} I would wall up a doorway, but I have no labour left."
  tab.click("Undo")
  expect text_of(tab, "#advice") == "{warning} A click on a dark doorway would wall it up."
}
