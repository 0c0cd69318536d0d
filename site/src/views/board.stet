// The labyrinth from above, as the host sees it.
import ../art/emblems { Emblem }
import ../rules/encounters { Encounter }
import ../rules/events { Forecast }
import ../rules/exposure { Exposure, exposure_of, is_belied }
import ../rules/grid { Passage, Room, Spot }
import ../rules/maze { Maze }
import ../rules/seasons { Season }
import ../rules/visit { Visit }
import ../words/spots { label_of, tip_for }
import ./cursor { direction_of, id_of, next_spot }
import ./geometry { center, placement, room_size, view_box }
import ./pieces { Lamps, Omens, Tokens, Trails }

// While the host `is_placing` a player, only the rooms take clicks. A `nudge` is a passage to
// draw a beginner's eye to.
pub view Board(
  visit: Visit,
  forecast: Forecast,
  is_placing: Bool,
  nudge: Passage?,
  on.choose: Spot,
) {
  live spots = visit.maze.spots()

  // The one spot that the Tab key stops at.
  var cursor = Spot.room(visit.maze.entrance)

  fn choose(spot: Spot) {
    @cursor = spot
    on.choose(spot)
  }

  fn press(spot: Spot, event: KeyEvent) {
    // These are the browser's, as Alt+Left is.
    if event.alt or event.ctrl or event.meta { return }
    if event.key is "Enter" | " " {
      if not event.repeat { choose(spot) }
    } else {
      @cursor = next_spot(visit.maze, spot, direction_of(event.key) else return)
      Window.focus(id_of(@cursor))
    }

    event.prevent_default()
  }

  <svg
    class="board"
    class.placing={is_placing}
    viewBox={view_box(visit.maze, 30)}
    role="group"
    aria-label="The labyrinth"
  >
    <Defs/>
    for spot in @spots key spot {
      if spot is :room(room) {
        <Floor
          visit={visit}
          room={room}
          tabindex={if spot == @cursor { 0 } else { -1 }}
          on.click={choose(spot)}
          on.keydown={press(spot, event)}
        />
      }
    }
    <Lamps visit={visit}/>
    <Trails trails={forecast.trails}/>
    for spot in @spots key spot {
      if spot is :passage(passage) {
        <Gate
          visit={visit}
          passage={passage}
          tabindex={if spot == @cursor { 0 } else { -1 }}
          on.click={choose(spot)}
          on.keydown={press(spot, event)}
        />
      }
    }
    for room, encounter in visit.maze.encounters key (room, encounter) {
      <Figure encounter={encounter} room={room} exposure={exposure_of(visit, :room(room))}/>
    }
    if nudge is some(passage) {
      <rect
        class="nudge"
        x="-42"
        y="-13"
        width="84"
        height="26"
        rx="13"
        transform={placement(passage)}
      />
    }
    <Masonry maze={visit.maze}/>
    <Tokens visit={visit}/>
    <Omens events={forecast.events}/>
  </svg>
}

// The key is drawn here so that it's painted by the same styles as the labyrinth.
pub view Legend(season: Season) {
  <ul class="legend" aria-label="What the colours of the floors and walls mean">
    <Sample look="in-sight" label="In sight: can't change"/>
    // Only passages go on a map.
    <Sample look="mapped" label="On a map: never forgotten" has_floor={false}/>
    <Sample look="remembered" label="Glimpsed: soon forgotten"/>
    <Sample look="unknown" label="Unknown: safe to change"/>
    if season == :lean {
      <li>
        <svg class="sample" viewBox="-25 -15 50 30" aria-hidden="true"><SpareStone/></svg>
        "Out of place: uses a stone"
      </li>
    }
  </ul>
}

view Sample(look: Literal, label: Str, has_floor: Bool = true) {
  <li>
    <svg class="sample shut {look}" viewBox="0 0 50 30" aria-hidden="true">
      if has_floor { <rect class="floor" x="1" y="1" width="34" height="28"/> }
      <rect class="slab" x="37" width="12" height="30" rx="2"/>
    </svg>
    {label}
  </li>
}

view Defs() {
  <defs>
    <pattern id="flagstones" width="50" height="50" patternUnits="userSpaceOnUse" x="25" y="25">
      <path class="grout" d="M0 .5 H50 M0 25.5 H50 M12.5 0 V25 M37.5 25 V50"/>
    </pattern>
    <radialGradient id="lamplight">
      <stop offset="0" stop-color="#ffe9a8" stop-opacity="0.5"/>
      <stop offset="1" stop-color="#ffe9a8" stop-opacity="0"/>
    </radialGradient>
  </defs>
}

table class_of(exposure: Exposure) -> Literal {
  :in_sight(_)      => "in-sight"
  :mapped(_)        => "mapped"
  :remembered(_, _) => "remembered"
  :unknown          => "unknown"
}

view Floor(visit: Visit, room: Room, ...g) {
  live spot = Spot.room(room)
  live exposure = exposure_of(visit, @spot)

  <g
    class="room {class_of(@exposure)}"
    class.free={visit.maze.look(@spot) == :empty and room != visit.maze.exit}
    class.has-player={visit.maze.look(@spot) is :holds(encounter) and not encounter.is_landmark}
    transform={center(room).translation()}
    id={id_of(@spot)}
    role="button"
    aria-label={label_of(visit.maze, @spot)}
    data-tip={tip_for(visit, @spot, @exposure)}
    ...
  >
    <rect class="floor" x="-50" y="-50" width="100" height="100"/>
    <rect fill="url(#flagstones)" x="-50" y="-50" width="100" height="100"/>
    <rect class="target" x="-40" y="-40" width="80" height="80" rx="8"/>
    if room == visit.maze.exit { <Daylight/> }
    if @exposure is :remembered(_, steps) {
      <text class="countdown" x="-33" y="-26">"{steps}"</text>
    }
    if is_belied(visit, @spot) {
      <rect class="belied" x="-38" y="-38" width="76" height="76" rx="8"/>
    }
  </g>
}

view Figure(encounter: Encounter, room: Room, exposure: Exposure) {
  <g
    class="figure {class_of(exposure)}"
    class.landmark={encounter.is_landmark}
    transform={center(room).translation()}
  >
    <g class="entrance"><Emblem encounter={encounter}/></g>
  </g>
}

view Daylight() {
  <g class="daylight">
    <circle r="17"/>
    for ray in 0..12 {
      <path d="M-3.5 -22 L0 -35 L3.5 -22z" transform="rotate({ray * 30})"/>
    }
    <text y="4">"EXIT"</text>
  </g>
}

// A slab of wall, which sinks into its groove to leave a doorway.
view Gate(visit: Visit, passage: Passage, ...g) {
  live spot = Spot.passage(passage)
  live exposure = exposure_of(visit, @spot)

  <g
    class="gate {class_of(@exposure)}"
    class.shut={visit.maze.look(@spot) == :wall}
    transform={placement(passage)}
    id={id_of(@spot)}
    role="button"
    aria-label={label_of(visit.maze, @spot)}
    data-tip={tip_for(visit, @spot, @exposure)}
    ...
  >
    <path class="target" d="M-44 0 L-24 -22 H24 L44 0 L24 22 H-24z"/>
    <path class="groove" d="M-36 0 H36"/>
    <rect class="slab" x="-44" y="-6" width="88" height="12" rx="2"/>
    if is_belied(visit, @spot) {
      <rect class="belied" x="-41" y="-11" width="82" height="22" rx="6"/>
    }
    if visit.has_stone_at(@spot) { <SpareStone/> }
  </g>
}

// The mark on a passage that's out of place.
view SpareStone() { <path class="spare-stone" d="M-19 0 L0 -15 L19 0 L0 15z"/> }

// The outer wall, the pillars and the names of the rows and columns, none of which ever change.
view Masonry(maze: Maze) {
  <g class="masonry" aria-hidden="true">
    <rect class="outer" width={maze.width * room_size} height={maze.height * room_size} rx="2"/>
    for x in 0..=maze.width {
      for y in 0..=maze.height {
        <rect
          class="pillar"
          x={x * room_size - 9}
          y={y * room_size - 9}
          width="18"
          height="18"
          rx="3"
        />
      }
    }
    for x in 0..maze.width {
      <text x={center(Room { x, y: 0 }).x} y="-14">{Room { x, y: 0 }.name()[..1]}</text>
    }
    for y in 0..maze.height {
      <text x="-19" y={center(Room { x: 0, y }).y + 5}>"{y + 1}"</text>
    }
  </g>
}
