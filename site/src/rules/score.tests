import ./grid { Room, Spot }
import ./heroes { Beat, Hero, cue_for }
import ./maze { Maze }
import ./mind { Sighting }
import ./story { Scene }
import ./visitor { Visitor }

fn played_out(party: Party, moves: Str) -> Visit {
  party.arrive().after(notation.read(moves + " walk".repeat(party.oil)))
}

fn laurels(visit: Visit) -> List<Laurel> { Laurel.all.filter(laurel => has_earned(visit, laurel)) }

test "every party can be given a perfect visit" {
  party = each(Party.all)
  var visit = party.arrive()
  for move in model_answer(party) { visit.play(move) }
  expect Score.of(visit) == Score { laurels: 3, labours: par(party) }
}

test "a party that's left alone gets no story, and suspects nothing" {
  visit = played_out(each(Party.all), "")
  expect visit.visitors.all(it => it.mind.doubts.is_empty() and not it.story.has_turned())
  expect laurels(visit).is_empty()
}

test "a doubt costs one laurel, and so does being left in the dark" {
  // Philon inks the doorway north of C3, and looks back from the exit to find it walled up.
  doubted = played_out(:coward, "bones@C3 lion@B3 walk poet@A4 walk walk walk walk walk C2-C3")
  expect laurels(doubted) == [:told, :home]

  // Here the exit is walled in before he has seen it.
  trapped = played_out(:coward, "C3-C4 B4-C4 walk C4-D4 bones@C3 walk lion@B3 poet@A4")
  expect laurels(trapped) == [:told, :unsuspected]
}

test "one guest's doubt costs the laurel, though the other is at ease" {
  // Both glimpse the doorway D4-E4, and find it walled up four steps later. Myrrine has forgotten
  // it by then, but Nikias hasn't.
  visit = played_out(:mourners, "E2-E3 " + notation.write(model_answer(:mourners)))
  expect visit.visitors.map(it => it.mind.doubts.size) == [0, 1]
  expect laurels(visit) == [:told, :home]
}

type Flaw = untold | doubtful | stranded

// A guest at the end of a perfect visit, but for the flaw.
fn guest_with(hero: Hero, flaw: Flaw?, maze: Maze) -> Visitor {
  var guest = Visitor(hero, if flaw == :stranded { maze.entrance } else { maze.exit })
  for beat in Beat.all {
    if flaw == :untold and beat == :test { break }
    cue = cue_for(hero, beat)
    companions: List<Hero> = if cue.company is :beside(friend) { [friend] } else { [] }
    _ = guest.story.add(Scene { room: guest.room, encounter: cue.encounter, companions })
  }

  if flaw == :doubtful {
    guest.mind.observe([Sighting { spot: :room(guest.room), look: :holds(:lion) }], 0)
  }

  guest
}

test "a laurel is for the whole party, and any one of three guests can lose it" {
  (unlucky, flaw) = (each(Hero.drakon, :phoebe, :theseus), each(Flaw.all))
  maze = Party.legend.arrive().maze
  guests = [Hero.drakon, :phoebe, :theseus].map(
    hero => guest_with(hero, if hero == unlucky { some(flaw) } else { none }, maze)
  )
  visit = Visit(maze, guests, [], 0)
  expected: List<Laurel> = match flaw {
    :untold => []
    :doubtful => [:told, :home]
    :stranded => [:told, :unsuspected]
  }

  expect laurels(visit) == expected and Score.of(visit).laurels == expected.size
}

test "there are no laurels before the end, though every story is told" {
  moves = model_answer(:coward)
  visit = Party.coward.arrive().after(moves[..moves.size - 1])
  expect visit.visitors[0].story.has_turned() and laurels(visit).is_empty()
}

test "more laurels beat fewer labours" {
  expect Score { laurels: 3, labours: 9 }.beats(Score { laurels: 2, labours: 1 })
  expect Score { laurels: 3, labours: 3 }.beats(Score { laurels: 3, labours: 4 })
  expect not Score { laurels: 3, labours: 3 }.beats(Score { laurels: 3, labours: 3 })
}

test "only Theseus arrives with a map of rooms that he hasn't entered" {
  far_side = Spot.passage(Room { x: 4, y: 1 }.passage(:east))
  expect Party.legend.arrive().visitors.map(it => it.mind.has_inked(far_side))
    == [false, false, true]
}
