import ./meddling { drawn_moves, tidying_moves }
import ./old_book { OldBook }
import ./parties { Party }
import ./schedule
import ./score { model_answer }

const coward = Booking { party: :coward, season: :ordinary }
const lean_coward = Booking { party: :coward, season: :lean }

// A book that an earlier version saved, with just one entry, which has these moves in each field.
fn old_book_with(key: Str, fields: [Str], moves: Str) -> GuestBook {
  entry = fields.map(field => `"` + field + `": "` + moves + `"`).join(", ")
  json.decode<OldBook>(`{"entries": {"` + key + `": {` + entry + `}}}`).to_guest_book()
}

fn GuestBook.play_all(edit self, moves: Str) {
  for move in schedule.read(moves) { @play(coward, move) }
}

test "the best visit outlasts an undo, a fresh start and a worse visit" {
  var book = GuestBook()
  book.play_all("3:")
  expect book.best(coward) is none
  book.play_all("walk")
  expect book.best(coward) == Score { laurels: 0, labours: 0 }

  book.start_over(coward)
  for move in model_answer(:coward) { book.play(coward, move) }
  book.undo(coward)
  expect book.visit(coward).step == 7
  book.start_over(coward)
  book.play_all("4:")
  expect book.best(coward) == Score { laurels: 3, labours: 3 }
  expect book.best(Booking { party: :champion, season: :ordinary }) is none
}

test "between visits with as many laurels, the one with fewer labours is kept" {
  var book = GuestBook()
  thrifty = notation.write(model_answer(:coward))
  wasteful = "D1-E1 {thrifty}"
  for (moves, fewest) in [(wasteful, 4), (thrifty, 3), (wasteful, 3)] {
    book.start_over(coward)
    book.play_all(moves)
    expect book.best(coward) == Score { laurels: 3, labours: fewest }
  }
}

test "a refused move isn't written down" {
  var book = GuestBook()
  expect book.play_all("C3-C4 A2-B2") fails :seen_by(:philon, _)
  expect notation.write(book.moves(coward)) == "C3-C4"
}

test "a forged save can't change what's in sight" {
  book = old_book_with("coward", ["current"], "A2-B2 lion@B2 Z9-Z8")
  expect book.moves(coward).size == 3
  expect book.visit(coward).maze == Party.coward.arrive().maze
}

// Perfect visits as people may have saved them, with the party's key and the labours. They're
// spelled out word for word, and owe nothing to the model answers or to schedule.stet. If a change
// breaks one, it takes away laurels, so convert the saves and keep these.
const saved_visits: List<(Text, Int, Text)> = [
  ("coward", 3, "walk bones@C3 walk lion@B3 walk poet@A4 walk walk walk walk walk"),
  (
    "champion",
    3,
    "walk walk walk walk walk B1-C1 walk walk walk D2-E2 walk walk sphinx@E1 walk walk walk "
      + "walk walk walk walk walk",
  ),
  (
    "friends",
    3,
    "walk walk walk walk walk walk supper@F2 walk apple@F1 walk walk walk walk walk walk "
      + "walk walk D3-E3 walk walk walk walk walk walk walk walk walk",
  ),
  (
    "miser",
    3,
    "walk walk walk walk walk walk walk E2-E3 hoard@E3 walk walk walk walk lamb@C4 walk "
      + "walk walk walk walk walk walk walk walk walk walk",
  ),
  (
    "mourners",
    4,
    "walk C4-D4 walk walk shade@D2 E1-E2 walk D4-E4 walk walk walk walk walk walk walk walk "
      + "walk walk walk walk walk walk walk",
  ),
  (
    "legend",
    5,
    "walk walk walk bones@D4 walk host@E4 walk lamb@F3 walk sphinx@F1 walk poet@F2 walk "
      + "walk walk walk walk walk walk walk walk walk walk walk walk",
  ),
]

test "a visit that was saved by an earlier version keeps its laurels" {
  (name, labours, moves) = each(saved_visits)
  book = old_book_with(name, ["best"], moves)
  party = Party.from_name(name) else panic("a party's key has changed")
  expect book.best(Booking { party, season: :ordinary }) == Score { laurels: 3, labours }
}

// The same for lean visits from before "Put everything back", with the laurels and the labours.
const saved_lean_visits: List<(Text, Int, Int, Text)> = [
  (
    "coward",
    4,
    10,
    "walk C3-C4 bones@C1 walk walk walk walk C3-C4 D2-D3 walk walk walk bones@off lion@D1 "
      + "walk walk walk walk lion@off poet@A3 walk walk walk walk walk D2-D3 poet@off walk",
  ),
  (
    "champion",
    4,
    6,
    "walk walk C1-C2 walk walk walk D1-E1 sphinx@D1 walk walk walk walk walk walk walk "
      + "sphinx@off walk C1-C2 D1-E1 walk",
  ),
  (
    "champion",
    3,
    3,
    "walk walk C1-C2 walk walk walk D1-E1 sphinx@D1 walk walk walk walk walk walk walk walk "
      + "walk",
  ),
]

test "a lean visit that was tidied by hand keeps its score, and is undone a change at a time" {
  (name, laurels, labours, moves) = each(saved_lean_visits)
  var book = old_book_with("{name}/lean", ["current", "best"], moves)
  party = Party.from_name(name) else panic("a party's key has changed")
  booking = Booking { party, season: :lean }
  expect book.best(booking) == Score { laurels, labours }
  expect Score.of(book.visit(booking)) == Score { laurels, labours }
  for _ in 0..2 { book.undo(booking) }
  words = moves.words().list()
  expect notation.write(book.moves(booking)) == words[..words.size - 2].join(" ")
}

test "a lean visit opens with the ordinary visit's first laurel, and stays open" {
  var book = GuestBook()
  book.play_all("4:")
  expect all_bookings.all(it => book.is_open(it) == (it.season == :ordinary))

  // This one loses the second laurel.
  book.start_over(coward)
  book.play_all("bones@C3 lion@B3 1: poet@A4 6: C2-C3 7:")
  expect not book.is_open(lean_coward)
  book.play_all("walk")
  book.start_over(coward)
  expect all_bookings.filter(it => it.season == :lean and book.is_open(it)) == [lean_coward]
}

test "playing one season leaves the other's visit and laurels as they were" {
  played = each(all_bookings)
  other = Booking { ..played, season: if played.season == :lean { :ordinary } else { :lean } }
  var book = GuestBook()
  for move in model_answer(other.party, season: other.season) { book.play(other, move) }
  book.undo(other)
  kept = (book.moves(other), book.best(other))

  for move in drawn_moves(played.party, u32(each(0..5)), season: played.season) {
    _ = book.play(played, move) catch _ {}
  }

  expect book.best(played) is not none
  book.undo(played)
  book.start_over(played)
  expect (book.moves(other), book.best(other)) == kept
}

test "a forged lean save can't bring on a second player, or shift a third passage" {
  moves = "bones@C3 walk lion@B3 walk D1-E1 E1-E2 walk E3-E4"
  book = old_book_with("coward/lean", ["current"], moves)
  visit = book.visit(lean_coward)
  expect (visit.maze.encounters.size, visit.out_of_place.size) == (1, 2)
}

test "undoing a press leaves the book as it was, and an idle press isn't written down" {
  (booking, seed) = (Booking { party: each(Party.all), season: :lean }, u32(each(0..12)))
  var book = GuestBook()
  for move in tidying_moves(booking.party, seed) {
    earlier = copy book
    _ = book.play(booking, move) catch _ {}
    if move != :put_everything_back { continue }
    if book.visit(booking).maze == earlier.visit(booking).maze {
      expect book == earlier
    } else {
      var reloaded = GuestBook()
      reloaded.set_entry(booking, json.decode<Entry>(json.encode(book.entry(booking))))
      reloaded.undo(booking)
      expect reloaded == earlier
    }
  }
}
