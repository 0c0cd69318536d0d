import ./grid { Room, Spot }

fn played_out(party: Party, moves: Str) -> Visit {
  party.arrive().after(notation.read(moves + " walk".repeat(party.oil)))
}

fn laurels(visit: Visit) -> List<Laurel> { Laurel.all.filter(laurel => has_earned(visit, laurel)) }

test "every party can be given a perfect visit" {
  party = each(Party.all)
  var visit = party.arrive()
  for move in model_answer(party) { visit.play(move) }
  expect Score.of(visit) == Score { laurels: 3, labours: par(party) }
}

test "a party that's left alone gets no story, and suspects nothing" {
  visit = played_out(each(Party.all), "")
  expect visit.visitors.all(it => it.mind.doubts.is_empty() and not it.story.has_turned())
  expect laurels(visit).is_empty()
}

test "a doubt costs one laurel, and so does being left in the dark" {
  // Philon inks the doorway north of C3, and looks back from the exit to find it walled up.
  doubted = played_out(:coward, "bones@C3 lion@B3 walk poet@A4 walk walk walk walk walk C2-C3")
  expect laurels(doubted) == [:told, :home]

  // Here the exit is walled in before he has seen it.
  trapped = played_out(:coward, "C3-C4 B4-C4 walk C4-D4 bones@C3 walk lion@B3 poet@A4")
  expect laurels(trapped) == [:told, :unsuspected]
}

test "more laurels beat fewer labours" {
  expect Score { laurels: 3, labours: 9 }.beats(Score { laurels: 2, labours: 1 })
  expect Score { laurels: 3, labours: 3 }.beats(Score { laurels: 3, labours: 4 })
  expect not Score { laurels: 3, labours: 3 }.beats(Score { laurels: 3, labours: 3 })
}

test "only Theseus arrives with a map of rooms that he hasn't entered" {
  far_side = Spot.passage(Room { x: 4, y: 1 }.passage(:east))
  expect Party.legend.arrive().visitors.map(it => it.mind.has_inked(far_side))
    == [false, false, true]
}
