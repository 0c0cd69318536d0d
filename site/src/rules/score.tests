import ./grid { Room, Spot }
import ./heroes { Beat, Hero }
import ./maze { Maze }
import ./mind { Doubt, Sighting }
import ./staging { ending_after, guest_with, visit_after }
import ./visitor { Visitor }

fn laurels(visit: Visit) -> List<Laurel> { Laurel.all.filter(laurel => has_earned(visit, laurel)) }

test "every party can be given a perfect visit" {
  party = each(Party.all)
  var visit = party.arrive()
  for move in model_answer(party) { visit.play(move) }
  expect Score.of(visit) == Score { laurels: 3, labours: par(Booking { party, season: :ordinary }) }
}

test "a party that's left alone gets no story, and suspects nothing" {
  visit = ending_after(each(Party.all), :ordinary, "")
  expect visit.visitors.all(it => it.mind.doubts.is_empty() and not it.story.has_turned())
  expect laurels(visit).is_empty()
}

test "a doubt costs one laurel, and so does being left in the dark" {
  // Philon inks the doorway north of C3, and looks back from the exit to find it walled up.
  doubted = ending_after(:coward, :ordinary, "bones@C3 lion@B3 1: poet@A4 6: C2-C3")
  expect laurels(doubted) == [:told, :home]

  // Here the exit is walled in before he has seen it.
  trapped = ending_after(:coward, :ordinary, "C3-C4 B4-C4 1: C4-D4 bones@C3 2: lion@B3 poet@A4")
  expect laurels(trapped) == [:told, :unsuspected]
}

test "one guest's doubt costs the laurel, though the other is at ease" {
  // Both glimpse the doorway D4-E4, and find it walled up four steps later. Myrrine has forgotten
  // it by then, but Nikias hasn't.
  visit = ending_after(:mourners, :ordinary, "E2-E3 1: C4-D4 3: shade@D2 E1-E2 4: D4-E4")
  expect visit.visitors.map(it => it.mind.doubts.size) == [0, 1]
  expect laurels(visit) == [:told, :home]
}

type Flaw = untold | doubtful | stranded

// A guest at the end of a perfect visit, but for the flaw.
fn flawed_guest(hero: Hero, flaw: Flaw?, maze: Maze) -> Visitor {
  beats = Beat.all[..if flaw == :untold { 1 } else { 3 }]
  room = if flaw == :stranded { maze.entrance } else { maze.exit }
  var guest = guest_with(hero, beats, room: room)
  if flaw == :doubtful {
    guest.mind.observe([Sighting { spot: :room(guest.room), look: :holds(:lion) }], 0)
  }

  guest
}

test "a laurel is for the whole party, and any one of three guests can lose it" {
  (unlucky, flaw) = (each(Hero.drakon, :phoebe, :theseus), each(Flaw.all))
  maze = Party.legend.arrive().maze
  guests = [Hero.drakon, :phoebe, :theseus].map(
    hero => flawed_guest(hero, if hero == unlucky { some(flaw) } else { none }, maze)
  )
  visit = Visit(maze, guests, [], 0)
  expected: List<Laurel> = match flaw {
    :untold => []
    :doubtful => [:told, :home]
    :stranded => [:told, :unsuspected]
  }

  expect laurels(visit) == expected and Score.of(visit).laurels == expected.size
}

test "there are no laurels before the end, though every story is told" {
  moves = model_answer(:coward)
  visit = Party.coward.arrive().after(moves[..moves.size - 1])
  expect visit.visitors[0].story.has_turned() and laurels(visit).is_empty()
}

test "more laurels beat fewer labours" {
  expect Score { laurels: 3, labours: 9 }.beats(Score { laurels: 2, labours: 1 })
  expect Score { laurels: 3, labours: 3 }.beats(Score { laurels: 3, labours: 4 })
  expect not Score { laurels: 3, labours: 3 }.beats(Score { laurels: 3, labours: 3 })
}

test "only Theseus arrives with a map of rooms that he hasn't entered" {
  far_side = Spot.passage(Room { x: 4, y: 1 }.passage(:east))
  expect Party.legend.arrive().visitors.map(it => it.mind.has_inked(far_side))
    == [false, false, true]
}

test "every party can be given a perfect lean visit, in par" {
  party = each(Party.all)
  var visit = party.arrive(season: :lean)
  for move in model_answer(party, season: :lean) { visit.play(move) }
  expect Score.of(visit) == Score { laurels: 4, labours: par(Booking { party, season: :lean }) }
}

// Each has its labours, and ends with the step at which everyone is home. They're written out apart
// from the model answers, so that a worse answer can't raise par unnoticed.
const perfect_lean_visits: List<(Party, Int, Text)> = [
  (
    :coward,
    10,
    """
      1: C3-C4 bones@C1 5: C3-C4 D2-D3 8: bones@off lion@D1 12: lion@off poet@A3 17: D2-D3 poet@off
      18:
      """,
  ),
  (:champion, 6, "2: C1-C2 5: D1-E1 sphinx@D1 12: sphinx@off 13: C1-C2 D1-E1 14:"),
  (:friends, 4, "1: supper@C2 6: supper@off apple@F2 13: apple@off 27:"),
  (:miser, 6, "7: E2-E3 hoard@E4 13: hoard@off lamb@C4 19: lamb@off 23: E2-E3 24:"),
  (:mourners, 8, "1: C4-D4 4: shade@D2 5: E1-E2 9: E1-E2 D4-E4 17: shade@off 18: C4-D4 D4-E4 19:"),
  (
    :legend,
    14,
    """
      0: bones@B4 2: A2-A3 6: E1-F1 8: bones@off lamb@F2 12: lamb@off poet@D4 16: poet@off 18:
      sphinx@B4 26: sphinx@off host@F2 32: host@off 33: A2-A3 E1-F1 34:
      """,
  ),
]

test "these lean visits earn four laurels, and par is no higher" {
  (party, labours, moves) = each(perfect_lean_visits)
  visit = visit_after(party, :lean, moves)
  expect visit.is_everyone_home() and Score.of(visit) == Score { laurels: 4, labours }
  expect par(Booking { party, season: :lean }) <= labours
}

test "a player or a passage that's left out costs the fourth laurel alone" {
  ending = each("", "13: C1-C2 D1-E1", "12: sphinx@off 13: C1-C2")
  visit = visit_after(:champion, :lean, "2: C1-C2 5: D1-E1 sphinx@D1 {ending} 14:")
  expect laurels(visit) == [:told, :unsuspected, :home]
}

test "the fourth laurel outlasts a doubt" {
  visit = visit_after(
    :mourners,
    :lean,
    "1: C4-D4 4: shade@D2 5: E1-E2 9: E1-E2 D4-E4 10: shade@off 18: C4-D4 D4-E4 19:",
  )
  expect visit.visitors.map(it => it.mind.doubts.map(doubt => (doubt.step, doubt.spot)))
    == [[], [(13, :room(Room { x: 3, y: 1 }))]]
  expect laurels(visit) == [:told, :home, :tidy]
}

test "the fourth laurel outlasts the lamps" {
  visit = visit_after(
    :friends,
    :lean,
    "1: supper@C2 6: supper@off apple@F2 13: apple@off D5-E5 27: D5-E5 28:",
  )
  expect laurels(visit) == [:told, :unsuspected, :tidy]
}

test "the fourth laurel needs every story told, and is never given in the ordinary season" {
  expect laurels(visit_after(:coward, :lean, "4:")).is_empty()
  tidied = Party.champion.arrive().after(model_answer(:champion, season: :lean))
  expect tidied.maze == Party.champion.arrive().maze
  expect laurels(tidied) == [:told, :unsuspected, :home]
}

test "a passage that's put back can contradict a map" {
  visit = visit_after(:mourners, :lean, "1: C4-D4 4: shade@D2 5: E1-E2 9: C4-D4 D4-E4 32:")
  spot = Spot.passage(Room { x: 2, y: 3 }.passage(:east))
  doubt = Doubt { spot, believed: :doorway, found: :wall, step: 14, was_inked: true }
  expect visit.visitors.map(it => it.mind.doubts) == [[doubt], [doubt]]
  expect visit.is_over() and laurels(visit) == [:told]
}
