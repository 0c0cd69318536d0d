// The screen on which a party is entertained.
import icons { Icon }
import ../art/emblems { EmblemIcon }
import ../rules/encounters { Encounter }
import ../rules/events { Forecast, events_of }
import ../rules/grid { Room, Spot }
import ../rules/parties { Party }
import ../rules/visit { Move }
import ../saved
import ../words/advice { advice, excuse }
import ../words/tales { billing_of, news }
import ./board { Board }
import ./links { cover_link, letters_link }
import ./sidebar { Sidebar }
import ./toolbar { Gauges, Legend, Tray }

pub view VisitScreen(party: Party) {
  // The player that the host has picked up, and why his last click did nothing.
  var held: Encounter? = none
  var complaint: Text? = none

  live moves = saved.book.moves(party)
  live visit = party.arrive().after(@moves)
  live forecast = Forecast.of(@visit)
  live events = events_of(@visit)

  fn empty_hands() {
    @held = none
    @complaint = none
  }

  fn play(move: Move) {
    if saved.play(party, move) is some(refusal) {
      @complaint = excuse(refusal)
    } else {
      empty_hands()
    }
  }

  fn pick(player: Encounter) {
    @held = if @held == player { none } else { player }
    @complaint = none
  }

  fn choose(spot: Spot) {
    match spot {
      :passage(passage) => play(:change(:shift(passage)))
      :room(room) => choose_room(room)
    }
  }

  fn choose_room(room: Room) {
    found = @visit.maze.encounters.get(room)
    if @visit.is_over() {
      @complaint = excuse(:visit_over)
    } else if @held is some(player) and found != player {
      play(:change(:place(player, room)))
    } else if found is some(encounter) {
      if encounter.is_landmark { @complaint = excuse(:not_movable) } else { pick(encounter) }
    } else {
      @complaint = "To fill a room, I should first pick one of my company."
    }
  }

  fn undo() {
    empty_hands()
    saved.undo(party)
  }

  <main class="visit">
    <title>"{billing_of(party).title} · The Minotaur Entertains"</title>
    <header>
      <a
        class="button ghost icon"
        href={cover_link()}
        aria-label="Guest book"
        data-tip="Guest book"
      >
        <Icon name={icons.arrow_left}/>
      </a>
      <h1>"{billing_of(party).numeral}. {billing_of(party).title}"</h1>
    </header>
    <section class="stage">
      <div class="host">
        <EmblemIcon encounter={:host}/>
        <div role="status">
          <p id="news">{news(party, @events)}</p>
          <p id="advice" class.complaint={@complaint is not none}>
            {@complaint else advice(@visit, @forecast, @held)}
          </p>
        </div>
      </div>
      <div class="labyrinth">
        <Tray
          visit={@visit}
          held={@held}
          on.pick={pick(value)}
          on.send_off={play(:change(:send_off(value)))}
        />
        <Board
          visit={@visit}
          forecast={@forecast}
          is_placing={@held is not none}
          on.choose={choose(value)}
        />
      </div>
      <div class="controls">
        <Legend/>
        <Gauges visit={@visit}/>
        <div class="buttons">
          <button
            class="icon"
            aria-label="Undo"
            data-tip="Undo"
            disabled={@moves.is_empty()}
            on.click={undo()}
          >
            <Icon name={icons.undo_2}/>
          </button>
          if @visit.is_over() {
            <a class="button primary" href={letters_link(party)}>
              <Icon name={icons.mail}/>"Read the letters"
            </a>
          } else {
            <button class="primary" on.click={play(:walk)}>
              <Icon name={icons.footprints}/>"Let them walk"
            </button>
          }
        </div>
      </div>
    </section>
    <Sidebar visit={@visit} events={@events}/>
  </main>
}
