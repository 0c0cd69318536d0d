import ../rules/grid { Room, Spot }
import ../rules/heroes { Hero, cue_for }
import ../rules/maze { Look }
import ../rules/meddling { drawn_ending, drawn_plays }
import ../rules/mind { Sighting }
import ../rules/parties { Party }
import ../rules/referee { refereed }
import ../rules/score { Score, model_answer }
import ../rules/staging { ending_after, guest_with }
import ./reading { repeats_in, sentences_of }

fn letters_after(party: Party, moves: Str) -> List<Letter> {
  ending_after(party, :ordinary, moves).visitors.map(letter_from)
}

fn philons_letter(moves: Str) -> Letter { letters_after(:coward, moves)[0] }

const whole_story = "bones@C3 lion@B3 1: poet@A4 6:"

test "after a perfect visit, every letter tells the whole story and suspects nothing" {
  party = each(Party.all)
  for visitor in party.arrive().after(model_answer(party)).visitors {
    (letter, voice) = (letter_from(visitor), voice_of(visitor.hero()))
    expect Beat.all.all(
      beat => letter.paragraphs[0].contains(recollection_of(visitor.hero(), beat))
    )
    expect letter.paragraphs[1..] == [voice.changed]
    expect (letter.epithet, letter.postscript[..]) == (voice.became, voice.innocent)
  }
}

test "a visit in which nothing happens changes nobody" {
  letter = philons_letter("")
  expect letter.paragraphs[0].ends_with("so fast. It was mostly corridors.")
  expect letter.epithet == "who is still afraid"
}

test "encounters in the wrong order are mentioned, but change nobody" {
  letter = philons_letter("lion@C3 bones@B3")
  expect letter.paragraphs[0].ends_with(
    "I did come across the lion, but at the time it meant nothing to me."
  )
  expect letter.epithet == "who is still afraid"
}

test "a letter tells of all that came too soon, and of nobody else's encounters" {
  expect letters_after(:legend, "host@D4").map(it => it.paragraphs[0]) == [
    "Report follows. It was mostly corridors.",
    "{voice_of(:phoebe).opening} It was mostly corridors.",
    "{voice_of(:theseus).opening} "
      + "I did come across the minotaur, but at the time it meant nothing to me. "
      + "I did come across the weaver, but at the time it meant nothing to me.",
  ]
}

test "three guests with no story and no doubt write three different postscripts" {
  expect Set.of(letters_after(:legend, "host@D4").map(it => it.postscript)).size == 3
}

test "an encounter that was twice met in the wrong company has one sentence" {
  expect letters_after(:miser, "hoard@E1 lamb@G2").map(it => it.paragraphs[0]) == [
    "{voice_of(:chloe).opening} {recollection_of(:chloe, :setup)}",
    "{voice_of(:kreon).opening} {recollection_of(:kreon, :setup)} "
      + "I found the lost lamb, but my niece was with me, and nothing came of it.",
  ]
}

test "the wrong company is forgotten once the beat has played" {
  visit = ending_after(:friends, :ordinary, "supper@C1 apple@F2 1: E4-E5")
  expect Score.of(visit) == Score { laurels: 3, labours: 3 }
  expect visit.visitors.map(letter_from)
    == Party.friends.arrive().after(model_answer(:friends)).visitors.map(letter_from)
}

test "the postscript names what was noticed" {
  expect philons_letter("{whole_story} C2-C3").postscript
    == "One odd thing. My map showed a doorway where I found a wall. It may have been the light."
  expect philons_letter("{whole_story} C2-D2 B2-C2").postscript
    == "My map showed a doorway where I found a wall. My map showed a wall where I found a doorway. "
      + "Somebody was moving things about. I suppose even the fright was laid on for me."
}

test "a miser who only saw the lamb move doesn't write that the walls did" {
  moves = "4: lamb@E2 5: hoard@B1 7: hoard@F1 11: lamb@G2"
  postscript = letters_after(:miser, moves)[1].postscript
  expect postscript.starts_with(
    "I clearly remembered the lost lamb where I found an empty room. "
      + "I clearly remembered an empty room where I found the lost lamb."
  )
  expect not postscript.contains("wall")
}

test "a guest who is left in the dark says so" {
  letter = philons_letter("C3-C4 B4-C4 1: C4-D4")
  expect letter.paragraphs[1].starts_with("In the end the lamp went out")
}

test "a test with no witness changes nobody" {
  letter = philons_letter("bones@C3 lion@B3")
  expect letter.paragraphs[0].ends_with("I've decided that it didn't happen.")
  expect letter.epithet == "who is still afraid"
}

test "friends who quarrelled face to face write that they never sat at the fire" {
  [ianthe, melitta] = letters_after(:friends, "supper@C1 apple@D2") else panic("two friends came")
  for letter in [ianthe, melitta] {
    expect not letter.paragraphs[0].contains("nobody")
    expect letter.paragraphs[0].contains("never sat at the fire together")
  }

  expect melitta.paragraphs[0].contains("I found the hearth without Ianthe")
  expect not ianthe.paragraphs[0].contains("hearth")
}

test "a widow with a suitor at her elbow writes that she never told the weaver" {
  story = letters_after(:mourners, "shade@D3")[0].paragraphs[0]
  expect story.contains("never told the weaver") and not story.contains("nobody")
}

test "every letter owns to its writer's suspicions, and to nobody else's" (seed: u32) {
  for visitor in drawn_ending(each(Party.all), seed).visitors {
    (letter, voice) = (letter_from(visitor), voice_of(visitor.hero()))
    doubts = visitor.mind.doubts
    expect (letter.postscript == voice.innocent)
      == (doubts.is_empty() and visitor.story.has_turned())
    expect letter.postscript.starts_with("One odd thing.") == (doubts.size == 1)
    expect letter.postscript.ends_with(voice.accusing) == (doubts.size >= 2)
    for doubt in doubts[..min(2, doubts.size)] {
      source = if doubt.was_inked { "showed" } else { "remembered" }
      expect letter.postscript.contains(
        "{source} {noun(doubt.believed)} where I found {noun(doubt.found)}."
      )
    }

    for beat in Beat.all {
      expect letter.paragraphs[0].contains(recollection_of(visitor.hero(), beat))
        == (visitor.story.step_of(beat) is not none)
    }

    expect letter.paragraphs.any(it => it.contains("the lamp went out")) == not visitor.is_home
  }
}

test "a letter has one true sentence for each encounter that never played" (seed: u32) {
  for (party, moves) in drawn_plays(seed) {
    visit = party.arrive().after(moves)
    for i, guest in refereed(party, moves).guests {
      told = sentences_of(letter_from(visit.visitors[i]).paragraphs[0])
        .filter(it => it.ends_with("meant nothing to me") or it.ends_with("nothing came of it"))
      missed = Beat.all[guest.beats.size..]
        .map(beat => guest.letdowns.filter(it => it.beat == beat))
        .filter(it => not it.is_empty())
      expect told.size == missed.size
      for at, letdowns in missed {
        expect told[at].contains(letdowns[0].encounter.phrase)
        expect told[at].ends_with("nothing came of it") == letdowns.any(it => it.friend is not none)
      }
    }
  }
}

// The last thing that a hero tells, if they've had their test and no witness.
fn lament_of(hero: Hero) -> Text {
  sentences_of(letter_from(guest_with(hero, [:setup, :test])).paragraphs[0]).last()
    else panic("the letter is empty")
}

test "each guest with no witness names the one that their story needs, in words of their own" {
  hero = each(Hero.all)
  (lament, cue) = (lament_of(hero), cue_for(hero, :witness))
  expect lament.contains("never") and not lament.contains("nobody")
  if cue.encounter is some(it) {
    expect lament.contains(if it == :hearth { "fire" } else { it.name })
  }

  if cue.company is :beside(friend) {
    expect lament.contains("together")
      or lament.lower_ascii().contains(name_for(hero, friend).lower_ascii())
  }

  expect Hero.all.count(other => lament_of(other) == lament) == 1
}

test "a letter says that the witness is missing just when it's all that is" (seed: u32) {
  for (party, moves) in drawn_plays(seed) {
    visit = party.arrive().after(moves)
    for i, guest in refereed(party, moves).guests {
      expect letter_from(visit.visitors[i]).paragraphs[0].contains(lament_of(guest.hero))
        == (guest.beats.size == 2)
    }
  }
}

fn expect_no_repeats(letter: Letter) {
  expect repeats_in("{letter.paragraphs.join(" ")} {letter.postscript}") == []
}

test "no letter repeats a sentence" (seed: u32) {
  for (party, moves) in drawn_plays(seed) {
    for visitor in party.arrive().after(moves).visitors { expect_no_repeats(letter_from(visitor)) }
  }
}

// What was believed and what was found, for each sort of doubt.
const surprises: List<(Look, Look)> = [
  (:wall, :doorway), (:doorway, :wall), (:empty, :holds(:lion)), (:holds(:lion), :empty),
]

test "whoever has two doubts, of whatever sorts, tells of just those and repeats nothing" {
  var visitor = guest_with(each(Hero.all), Beat.all[..each(0, 2, 3)])
  for x in 0..2 {
    ((believed, found), room) = (each(surprises), Room { x, y: 0 })
    is_inked = believed is :wall | :doorway and each(true, false)
    spot = if believed is :wall | :doorway {
      Spot.passage(room.passage(:south))
    } else {
      :room(room)
    }

    for look in [believed, found] { visitor.mind.observe([Sighting { spot, look, is_inked }], 0) }
  }

  letter = letter_from(visitor)
  expect_no_repeats(letter)
  [first, second] = visitor.mind.doubts.map(oddity) else panic("there are two doubts")
  expect letter.postscript.starts_with(first)
  expect letter.postscript.contains(if first == second { "a second time" } else { second })

  // Anyone may guess who is in the walls, but only a doubt about a passage shows that one changed.
  told = letter.postscript.replace("in the walls", "")
  expect (told.contains("wall") or told.contains("doorway"))
    == visitor.mind.doubts.any(it => it.spot is :passage(_))
}

test "no two guests who suspect nothing have a sentence of their postscripts in common" {
  postscripts = Hero.all.flat_map(
    hero => [0, 3].map(count => letter_from(guest_with(hero, Beat.all[..count])).postscript)
  )
  expect postscripts.all(it => not it.is_blank()) and repeats_in(postscripts.join(" ")) == []
}
