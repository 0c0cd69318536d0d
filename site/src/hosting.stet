// The state of the visit that's on the screen, and what the host's clicks and keys do to it.
import ./rules/encounters { Encounter }
import ./rules/events { Forecast, events_of }
import ./rules/grid { Room, Spot }
import ./rules/parties { Party }
import ./rules/visit { Move }
import ./saved
import ./words/advice { excuse }

pub helper hosting(party: Party) {
  // The player that the host has picked up, and why his last click did nothing.
  pub var held: Encounter? = none
  pub var complaint: Text? = none

  pub live moves = saved.book.moves(party)
  pub live visit = party.arrive().after(@moves)
  pub live forecast = Forecast.of(@visit)
  pub live events = events_of(@visit)

  pub fn empty_hands() {
    @held = none
    @complaint = none
  }

  pub fn play(move: Move) {
    if saved.play(party, move) is some(refusal) {
      @complaint = excuse(refusal)
    } else {
      empty_hands()
    }
  }

  pub fn pick(player: Encounter) {
    if @visit.is_over() { return }
    @held = if @held == player { none } else { player }
    @complaint = none
  }

  pub fn choose(spot: Spot) {
    match spot {
      :passage(passage) => play(:change(:shift(passage)))
      :room(room) => choose_room(room)
    }
  }

  fn choose_room(room: Room) {
    found = @visit.maze.encounters.get(room)
    if @visit.is_over() {
      @complaint = excuse(:visit_over)
    } else if @held is some(player) and found != player {
      play(:change(:place(player, room)))
    } else if found is some(encounter) {
      if encounter.is_landmark { @complaint = excuse(:not_movable) } else { pick(encounter) }
    } else {
      @complaint = "To fill a room, I should first pick one of my company."
    }
  }

  pub fn undo() {
    empty_hands()
    saved.undo(party)
  }
}
