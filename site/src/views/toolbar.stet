// The controls around the labyrinth.
import icons { Icon }
import ../art/emblems { EmblemIcon }
import ../rules/encounters { Encounter }
import ../rules/seasons { spare_stones }
import ../rules/visit { Visit, labours_per_step }

// The company of players, each of which can be picked up and put in a room.
pub view Tray(
  visit: Visit,
  held: Encounter?,
  is_locked: Bool,
  on.pick: Encounter,
  on.send_off: Encounter,
) {
  <div class="tray" role="group" aria-label="Your company">
    <h2>"Company"</h2>
    for player in visit.company {
      room = visit.maze.room_of(player)
      <button
        class="player"
        class.on-stage={room is not none}
        aria-label={player.title}
        aria-pressed={held == player}
        disabled={is_locked}
        on.click={on.pick(player)}
      >
        <EmblemIcon encounter={player}/>
        <span>
          {player.title} if room is some(place) { <small>" {place.name()}"</small> }
        </span>
      </button>
    }
    if held is some(player) and visit.maze.room_of(player) is not none {
      <button class="small" on.click={on.send_off(player)}>"Send off"</button>
    }
  </div>
}

// What the company has left behind for the lean season, and where each is in use.
pub view Spares(visit: Visit) {
  live passages = visit.out_of_place.keys()

  <dl class="spares">
    <Spare
      name="Actor"
      use={visit.maze.player_on().map(((player, room)) => "{player.title} in {room.name()}")}
    />
    for i in 0..spare_stones {
      <Spare name="Stone" use={@passages.get(i).map(it => it.name())}/>
    }
  </dl>
}

view Spare(name: Str, use: Text?) {
  <div class.in-use={use is not none}>
    <dt>{name}</dt>
    <dd>{use else "free"}</dd>
  </div>
}

pub view Gauges(visit: Visit) {
  <dl class="gauges">
    <div
      tabindex="0"
      data-tip="You can move two things between steps. Putting one back is free only if it was moved since the last step."
    >
      <dt>"Labours"</dt>
      <dd id="labours">
        for i in 0..labours_per_step {
          <i class="pip" class.spent={i >= visit.labours_left()}></i>
        }
        "{visit.labours_left()} left"
      </dd>
    </div>
    <div tabindex="0" data-tip="The visit ends when the lamps run dry.">
      <dt>"Lamp oil"</dt>
      <dd id="oil" class.low={visit.oil - visit.step <= 4}>
        <Icon name={icons.flame}/>
        {(visit.oil - visit.step).with_noun("step", "steps")}
      </dd>
    </div>
  </dl>
}
