import ../rules/events { events_of }
import ../rules/grid { Room }
import ../rules/meddling { drawn_plays }
import ../rules/referee { refereed }
import ../rules/staging { ending_after }
import ./reading { names_spot, repeats_in }

fn homecoming(step: Int) -> Event {
  Event { step, hero: :philon, room: Room { x: 0, y: 0 }, happening: :got_home }
}

test "the news is of the latest step, and stops at three events" {
  line = "Philon steps out into the daylight."
  expect news(:coward, []) == billing_of(:coward).welcome
  expect news(:coward, [1, 2].map(homecoming)) == line
  expect news(:coward, [2, 2, 2].map(homecoming)) == "{line} {line} {line}"
  expect news(:coward, [2, 2, 2, 2].map(homecoming))
    == "{line} {line} {line} The diary has the rest."
}

fn lost_lamb(hero: Hero, x: Int) -> Event {
  room = Room { x, y: 0 }
  doubt = Doubt {
    spot: :room(room),
    believed: :holds(:lamb),
    found: :empty,
    step: 1,
    was_inked: false,
  }

  Event { step: 1, hero, room, happening: :doubted(doubt) }
}

test "news that's cut short still names the place of every doubt, once" {
  doubts = [Hero.chloe, :kreon].flat_map(hero => [0, 1, 2].map(x => lost_lamb(hero, x)))
  expect news(:miser, [homecoming(1), homecoming(1)] + doubts).ends_with(
    "Chloe frowns: memory puts the lost lamb at A1, where there's now an empty room. "
      + "The diary has the rest, including what was noticed at B1, and at C1."
  )
}

fn diary_after(party: Party, moves: Str) -> List<(Int, Text)> {
  events_of(ending_after(party, :ordinary, moves)).map(event => (event.step, narrate(event)))
}

test "what's met too soon is too soon, whatever the company" {
  expect diary_after(:legend, "host@D4").filter(it => it.0 == 6)
    == [(6, "Theseus meets the minotaur too soon, and it means nothing yet.")]
}

test "each arrival in the wrong company has a line, but only for the guest whose story it is" {
  line = "Kreon reaches the lost lamb with Chloe, who has to be somewhere else."
  expect diary_after(:miser, "hoard@E1 lamb@G2").filter(it => it.1.contains("lamb"))
    == [(13, line), (27, line)]
}

test "a beat that was met in the wrong company can still play" {
  expect diary_after(:friends, "supper@C1 apple@F2 1: E4-E5").filter(it => 8 < it.0 <= 14) == [
    (12, "Melitta reaches the hearth without Ianthe, who has to be there too."),
    (14, narration_of(:ianthe, :witness)),
    (14, narration_of(:melitta, :witness)),
  ]
}

test "the diary gives the referee's reason each time that an encounter doesn't play" (seed: u32) {
  for (party, moves) in drawn_plays(seed) {
    events = events_of(party.arrive().after(moves)).filter(it => it.happening is :spoiled(_, _))
    for guest in refereed(party, moves).guests {
      own = events.filter(it => it.hero == guest.hero)
      expect own.map(it => it.step) == guest.letdowns.map(it => it.step)
      for i, letdown in guest.letdowns {
        reason = match letdown.friend {
          none => "too soon"
          some(friend) if cue_for(guest.hero, letdown.beat).company is :beside(_) =>
            "without {friend.title}"
          some(friend) => "with {friend.title}"
        }

        expect narrate(own[i]).starts_with(guest.hero.title)
        expect narrate(own[i]).contains("{letdown.encounter.phrase} {reason},")
      }
    }
  }
}

test "the diary and the news name the place of every doubt, and don't repeat themselves" (
  seed: u32,
) {
  for (party, moves) in drawn_plays(seed) {
    events = events_of(party.arrive().after(moves))
    for event in events {
      :doubted(doubt) = event.happening else continue
      told = news(party, events.filter(it => it.step <= event.step))
      expect names_spot(narrate(event), doubt.spot) and names_spot(told, doubt.spot)
      expect repeats_in(told) == []
    }
  }
}
