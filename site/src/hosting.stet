// The state of the visit that's on the screen, and what the host's clicks and keys do to it.
import ./rules/booking { Booking }
import ./rules/encounters { Encounter }
import ./rules/events { Forecast, events_of, foresight, is_last_chance_to_tidy }
import ./rules/grid { Passage, Room, Spot }
import ./rules/score { model_answer }
import ./rules/visit { Move }
import ./saved
import ./words/advice { advice }
import ./words/excuses { excuse }
import ./words/tidying { account_of_press }
import ./words/warnings { with_warning }

// A beginner is shown the doorway that would let the first guest out too soon.
const first_booking = Booking { party: :coward, season: :ordinary }
const first_doorway = Room { x: 2, y: 2 }.passage(:south)

const hurried_step = 400ms
const rehearsed_move = 900ms

// What the minotaur said of a press of "Put everything back", and the visit's moves just after it.
data PressReport { account: Text, moves_after: List<Move> }

pub helper hosting(booking: Booking) {
  // The player that the host has picked up, and why his last click did nothing.
  pub var held: Encounter? = none
  pub var complaint: Text? = none

  var report: PressReport? = none

  pub var is_hurrying = false

  live answer = model_answer(booking.party, season: booking.season)

  // A rehearsal shows this many moves of the model answer in place of the host's own, which it
  // leaves as they were.
  var rehearsed: Int? = none
  pub live is_rehearsing = @rehearsed is not none

  pub live moves: List<Move> = if @rehearsed is some(count) {
    @answer[..count]
  } else {
    saved.book.moves(booking)
  }

  pub live visit = booking.arrive().after(@moves)
  pub live forecast = Forecast.of(@visit)
  pub live events = events_of(@visit)

  pub live can_put_everything_back =
    @visit.needs_tidying() and not @visit.is_over() and not @is_rehearsing

  pub live nudge: Passage? = if booking == first_booking
      and @moves.is_empty()
      and @held is none
      and not @is_rehearsing {
    first_doorway
  } else {
    none
  }

  pub live remark: Text = if @is_rehearsing {
    "This is only a rehearsal. The real visit is just as I left it."
  } else {
    @complaint
      else @report.map(it => with_warning(it.account, @visit, @forecast))
      else advice(@visit, @forecast, @held)
  }

  // Another tab can move the visit on too.
  task forget_last_click {
    restart on @moves

    @held = none
    @complaint = none

    // A press is itself a move, and so restarts this task. Its report has to outlast that one move.
    if @report is some(report) and report.moves_after != @moves { @report = none }
  }

  task rehearse {
    run while @is_rehearsing

    for count in 1..=@answer.size {
      await sleep(rehearsed_move)
      @rehearsed = count
    }
  }

  // A task stops when the screen is left, where an action would walk on unseen.
  task walk_until_news {
    run while @is_hurrying

    known = @events.size
    for taken in 0..foresight {
      if taken > 0 and is_last_chance_to_tidy(@visit) { break }
      if saved.play(booking, :walk) is not none or @events.size != known { break }
      await sleep(hurried_step)
    }

    @is_hurrying = false
  }

  // Puts down what's in hand, and stops whatever is going on by itself.
  pub fn settle() {
    @is_hurrying = false
    @held = none
    @complaint = none
    @report = none
    @rehearsed = none
  }

  pub fn play(move: Move) {
    if @is_rehearsing { return }
    @is_hurrying = false
    if saved.play(booking, move) is some(refusal) {
      @complaint = excuse(refusal, booking.season)
    } else {
      settle()
    }
  }

  pub fn put_everything_back() {
    if not @can_put_everything_back { return }
    settle()
    before = copy @visit
    refused = saved.play(booking, :put_everything_back)
    account = account_of_press(before, @visit)
    if refused is some(refusal) {
      @complaint = "{excuse(refusal, booking.season)} {account}"
    } else {
      @report = PressReport { account, moves_after: @moves }
    }
  }

  pub fn pick(player: Encounter) {
    if @is_rehearsing or @visit.is_over() { return }
    was_held = @held == player
    settle()
    if not was_held { @held = player }
  }

  pub fn choose(spot: Spot) {
    if @is_rehearsing { return }
    @is_hurrying = false
    match spot {
      :passage(passage) => play(:change(:shift(passage)))
      :room(room) => choose_room(room)
    }
  }

  fn choose_room(room: Room) {
    found = @visit.maze.encounters.get(room)
    if @visit.is_over() {
      @complaint = excuse(:visit_over, booking.season)
    } else if @held is some(player) and found != player {
      play(:change(:place(player, room)))
    } else if found is some(encounter) {
      if encounter.is_landmark {
        @complaint = excuse(:not_movable, booking.season)
      } else {
        pick(encounter)
      }
    } else {
      @complaint = "To fill a room, I should first pick one of my company."
    }
  }

  pub fn toggle_hurry() {
    if @is_rehearsing { return }
    was_hurrying = @is_hurrying
    settle()
    @is_hurrying = not was_hurrying
  }

  pub fn toggle_rehearsal() {
    was_rehearsing = @is_rehearsing
    settle()
    if not was_rehearsing { @rehearsed = 0 }
  }

  pub fn undo() {
    if @is_rehearsing { return }
    settle()
    saved.undo(booking)
  }

  pub fn start_over() {
    settle()
    saved.start_over(booking)
  }
}
