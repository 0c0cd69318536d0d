import ./score { model_answer }

fn GuestBook.play_all(edit self, moves: Str) {
  for move in notation.read(moves) { @play(:coward, move) }
}

test "the best visit outlasts an undo, a fresh start and a worse visit" {
  var book = GuestBook()
  book.play_all("walk walk walk")
  expect book.best(:coward) is none
  book.play_all("walk")
  expect book.best(:coward) == Score { laurels: 0, labours: 0 }

  book.start_over(:coward)
  for move in model_answer(:coward) { book.play(:coward, move) }
  book.undo(:coward)
  expect book.visit(:coward).step == 7
  book.start_over(:coward)
  book.play_all("walk walk walk walk")
  expect book.best(:coward) == Score { laurels: 3, labours: 3 }
  expect book.best(:champion) is none
}

test "between visits with as many laurels, the one with fewer labours is kept" {
  var book = GuestBook()
  thrifty = notation.write(model_answer(:coward))
  wasteful = "D1-E1 {thrifty}"
  for (moves, fewest) in [(wasteful, 4), (thrifty, 3), (wasteful, 3)] {
    book.start_over(:coward)
    book.play_all(moves)
    expect book.best(:coward) == Score { laurels: 3, labours: fewest }
  }
}

test "a refused move isn't written down" {
  var book = GuestBook()
  expect book.play_all("C3-C4 A2-B2") fails :seen_by(:philon, _)
  expect notation.write(book.moves(:coward)) == "C3-C4"
}

test "a forged save can't change what's in sight" {
  book = json.decode<GuestBook>(`{"entries": {"coward": {"current": "A2-B2 lion@B2 Z9-Z8"}}}`)
  expect book.visit(:coward).maze == Party.coward.arrive().maze
}

// Perfect visits as people may have saved them, with the party's key, the labours, and a dot for
// each "walk". If a change breaks one, it takes away laurels, so convert the saves and keep these.
const saved_visits: List<(Text, Int, Text)> = [
  ("coward", 3, ". bones@C3 . lion@B3 . poet@A4 . . . . ."),
  ("champion", 3, ". . . . . B1-C1 . . . D2-E2 . . sphinx@E1 . . . . . . . ."),
  ("friends", 3, ". . . . . . supper@F2 . apple@F1 . . . . . . . . D3-E3 . . . . . . . . ."),
  ("miser", 3, ". . . . . . . E2-E3 hoard@E3 . . . . lamb@C4 . . . . . . . . . . ."),
  ("mourners", 4, ". C4-D4 . . shade@D2 E1-E2 . D4-E4 . . . . . . . . . . . . . . ."),
  (
    "legend",
    5,
    ". . . bones@D4 . host@E4 . lamb@F3 . sphinx@F1 . poet@F2 . . . . . . . . . . . . .",
  ),
]

test "a visit that was saved by an earlier version keeps its laurels" {
  (name, labours, steps) = each(saved_visits)
  moves = steps.replace(".", "walk")
  book = json.decode<GuestBook>(`{"entries": {"` + name + `": {"best": "` + moves + `"}}}`)
  party = Party.from_name(name) else panic("a party's key has changed")
  expect book.best(party) == Score { laurels: 3, labours }
}
