import ./meddling { drawn_moves, tidying_moves, timed }
import ./score { model_answer }

fn GuestBook.play_all(edit self, moves: Str) {
  for move in notation.read(moves) { @play(:coward, :ordinary, move) }
}

test "the best visit outlasts an undo, a fresh start and a worse visit" {
  var book = GuestBook()
  book.play_all("walk walk walk")
  expect book.best(:coward, :ordinary) is none
  book.play_all("walk")
  expect book.best(:coward, :ordinary) == Score { laurels: 0, labours: 0 }

  book.start_over(:coward, :ordinary)
  for move in model_answer(:coward) { book.play(:coward, :ordinary, move) }
  book.undo(:coward, :ordinary)
  expect book.visit(:coward, :ordinary).step == 7
  book.start_over(:coward, :ordinary)
  book.play_all("walk walk walk walk")
  expect book.best(:coward, :ordinary) == Score { laurels: 3, labours: 3 }
  expect book.best(:champion, :ordinary) is none
}

test "between visits with as many laurels, the one with fewer labours is kept" {
  var book = GuestBook()
  thrifty = notation.write(model_answer(:coward))
  wasteful = "D1-E1 {thrifty}"
  for (moves, fewest) in [(wasteful, 4), (thrifty, 3), (wasteful, 3)] {
    book.start_over(:coward, :ordinary)
    book.play_all(moves)
    expect book.best(:coward, :ordinary) == Score { laurels: 3, labours: fewest }
  }
}

test "a refused move isn't written down" {
  var book = GuestBook()
  expect book.play_all("C3-C4 A2-B2") fails :seen_by(:philon, _)
  expect notation.write(book.moves(:coward, :ordinary)) == "C3-C4"
}

test "a forged save can't change what's in sight" {
  book = json.decode<GuestBook>(`{"entries": {"coward": {"current": "A2-B2 lion@B2 Z9-Z8"}}}`)
  expect book.visit(:coward, :ordinary).maze == Party.coward.arrive().maze
}

// Perfect visits as people may have saved them, with the party's key, the labours, and a dot for
// each "walk". If a change breaks one, it takes away laurels, so convert the saves and keep these.
const saved_visits: List<(Text, Int, Text)> = [
  ("coward", 3, ". bones@C3 . lion@B3 . poet@A4 . . . . ."),
  ("champion", 3, ". . . . . B1-C1 . . . D2-E2 . . sphinx@E1 . . . . . . . ."),
  ("friends", 3, ". . . . . . supper@F2 . apple@F1 . . . . . . . . D3-E3 . . . . . . . . ."),
  ("miser", 3, ". . . . . . . E2-E3 hoard@E3 . . . . lamb@C4 . . . . . . . . . . ."),
  ("mourners", 4, ". C4-D4 . . shade@D2 E1-E2 . D4-E4 . . . . . . . . . . . . . . ."),
  (
    "legend",
    5,
    ". . . bones@D4 . host@E4 . lamb@F3 . sphinx@F1 . poet@F2 . . . . . . . . . . . . .",
  ),
]

test "a visit that was saved by an earlier version keeps its laurels" {
  (name, labours, steps) = each(saved_visits)
  moves = steps.replace(".", "walk")
  book = json.decode<GuestBook>(`{"entries": {"` + name + `": {"best": "` + moves + `"}}}`)
  party = Party.from_name(name) else panic("a party's key has changed")
  expect book.best(party, :ordinary) == Score { laurels: 3, labours }
}

// The same for lean visits from before "Put everything back", with the laurels and the labours.
const saved_lean_visits: List<(Text, Int, Int, Text)> = [
  (
    "coward",
    4,
    10,
    "1: C3-C4 bones@C1 5: C3-C4 D2-D3 8: bones@off lion@D1 12: lion@off poet@A3 17: D2-D3 poet@off 18:",
  ),
  ("champion", 4, 6, "2: C1-C2 5: D1-E1 sphinx@D1 12: sphinx@off 13: C1-C2 D1-E1 14:"),
  ("champion", 3, 3, "2: C1-C2 5: D1-E1 sphinx@D1 14:"),
]

test "a lean visit that was tidied by hand keeps its score, and is undone a change at a time" {
  (name, laurels, labours, plan) = each(saved_lean_visits)
  moves = timed(plan)
  entry = `{"current": "` + moves + `", "best": "` + moves + `"}`
  var book = json.decode<GuestBook>(`{"entries": {"` + name + `/lean": ` + entry + `}}`)
  party = Party.from_name(name) else panic("a party's key has changed")
  expect book.best(party, :lean) == Score { laurels, labours }
  expect Score.of(book.visit(party, :lean)) == Score { laurels, labours }
  for _ in 0..2 { book.undo(party, :lean) }
  words = moves.words().list()
  expect notation.write(book.moves(party, :lean)) == words[..words.size - 2].join(" ")
}

test "a lean visit opens with the ordinary visit's first laurel, and stays open" {
  var book = GuestBook()
  book.play_all("walk walk walk walk")
  expect Party.all.all(it => book.is_open(it, :ordinary) and not book.is_open(it, :lean))

  // This one loses the second laurel.
  book.start_over(:coward, :ordinary)
  book.play_all("bones@C3 lion@B3 walk poet@A4 walk walk walk walk walk C2-C3 walk")
  expect not book.is_open(:coward, :lean)
  book.play_all("walk")
  book.start_over(:coward, :ordinary)
  expect Party.all.filter(it => book.is_open(it, :lean)) == [:coward]
}

test "playing one season leaves the other's visit and laurels as they were" {
  (party, (played, other)) =
    (each(Party.all), each((Season.lean, Season.ordinary), (:ordinary, :lean)))
  var book = GuestBook()
  for move in model_answer(party, season: other) { book.play(party, other, move) }
  book.undo(party, other)
  kept = (book.moves(party, other), book.best(party, other))

  for move in drawn_moves(party, u32(each(0..5)), season: played) {
    _ = book.play(party, played, move) catch _ {}
  }

  expect book.best(party, played) is not none
  book.undo(party, played)
  book.start_over(party, played)
  expect (book.moves(party, other), book.best(party, other)) == kept
}

test "each season is saved under its own key, and an earlier version's entry is left as it is" {
  earlier = `"coward":{"current":"D1-E1 walk","best":"walk walk walk walk"}`
  var book = json.decode<GuestBook>(`{"entries":{` + earlier + `}}`)
  book.play(:coward, :lean, :walk)
  expect json.encode(book)
    == `{"entries":{` + earlier + `,"coward/lean":{"current":"walk","best":""}}}`
}

test "a forged lean save can't bring on a second player, or shift a third passage" {
  moves = "bones@C3 walk lion@B3 walk D1-E1 E1-E2 walk E3-E4"
  book = json.decode<GuestBook>(`{"entries": {"coward/lean": {"current": "` + moves + `"}}}`)
  visit = book.visit(:coward, :lean)
  expect (visit.maze.encounters.size, visit.out_of_place.size) == (1, 2)
}

test "undoing a press leaves the book as it was, and an idle press isn't written down" {
  (party, seed) = (each(Party.all), u32(each(0..12)))
  var book = GuestBook()
  for move in tidying_moves(party, seed) {
    earlier = json.encode(book)
    maze = book.visit(party, :lean).maze
    _ = book.play(party, :lean, move) catch _ {}
    if move != :put_everything_back { continue }
    var reloaded = json.decode<GuestBook>(json.encode(book))
    if reloaded.visit(party, :lean).maze != maze { reloaded.undo(party, :lean) }
    expect json.encode(reloaded) == earlier
  }
}
