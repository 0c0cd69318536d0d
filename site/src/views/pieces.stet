// What's drawn over the labyrinth: the visitors, where they're going, and what will happen there.
import ../art/portraits { Portrait, color_of }
import ../rules/events { Event, Happening, Trail }
import ../rules/grid { Room }
import ../rules/visit { Visit }
import ../rules/visitor { Visitor }
import ./geometry { Point, center, trail_points }

pub view Trails(trails: [Trail]) {
  <g class="trails" aria-hidden="true">
    <marker id="arrow" viewBox="-5 -5 10 10" markerWidth="4" markerHeight="4" orient="auto">
      <path d="M-4 -4.5 L5 0 L-4 4.5z" fill="context-stroke"/>
    </marker>
    for i, trail in trails {
      points = trail_points(trail.rooms, 8 + 8 * i)
      <polyline class="shadow" points={points}/>
      <polyline
        data-hero={trail.hero.name}
        points={points}
        stroke={color_of(trail.hero)}
        marker-end="url(#arrow)"
      />
    }
  </g>
}

pub view Lamps(visit: Visit) {
  for visitor in visit.visitors key visitor.hero() {
    if visitor.is_home { continue }
    spot = center(visitor.room)
    <circle class="lamp" r="62" fill="url(#lamplight)" style.translate="{spot.x}px {spot.y}px"/>
  }
}

pub view Tokens(visit: Visit) {
  for visitor in visit.visitors key visitor.hero() {
    spot = standing_place(visit, visitor)
    <g
      class="token"
      class.home={visitor.is_home}
      style.translate="{spot.x}px {spot.y}px"
      role="img"
      aria-label="{visitor.hero().title} in {visitor.room.name()}"
    >
      if visitor.story.beat_at(visit.step) is some(beat) {
        <circle class="flourish" r="24" stroke={color_of(visitor.hero())} key={beat}/>
      }
      <g class="head" class.facing-west={visitor.facing == :west}>
        <Portrait hero={visitor.hero()}/>
      </g>
      if visitor.mind.doubts.last()?.step == visit.step { <text class="puzzled" y="-24">"?"</text> }
    </g>
  }
}

// Those who share a room stand in a row, and stand back if there's something in it to look at.
fn standing_place(visit: Visit, visitor: Visitor) -> Point {
  together = visit.visitors.filter(it => it.room == visitor.room).map(it => it.hero())
  place = together.find(visitor.hero()) else 0
  across = (together.size - 1 - 2 * place) * (if together.size > 2 { 14 } else { 19 })
  if not visit.maze.encounters.has(visitor.room) { return center(visitor.room).plus(across, 0) }
  center(visitor.room).plus(if together.size == 1 { -26 } else { across }, 32)
}

// A mark for each thing that's foreseen. A doubt is marked on the room where it will be raised.
pub view Omens(events: [Event]) {
  live omens = omens_for(events)

  for i, omen in @omens key i {
    place = @omens[..i].count(other => other.room == omen.room)
    <g
      class="omen"
      class.beat={omen.sign.is_good}
      data-room={omen.room.name()}
      transform={center(omen.room).plus(30, -30 + 24 * place).translation()}
      aria-hidden="true"
    >
      <circle r="12" fill={omen.color}/>
      <text y="5.5">{omen.sign.text}</text>
    </g>
  }
}

table Sign | text: Str | is_good: Bool {
  setup    | "1"       | true
  test     | "2"       | true
  witness  | "3"       | true
  spoiled  | "×"       | false
  doubt    | "?"       | false
}

table sign_for(happening: Happening) -> Sign? {
  :played(:setup)   => :setup
  :played(:test)    => :test
  :played(:witness) => :witness
  :spoiled(_, _)    => :spoiled
  :doubted(_)       => :doubt
  :got_home         => none
}

data Omen { room: Room, sign: Sign, color: Literal }

fn omens_for(events: [Event]) -> List<Omen> {
  var omens = List<Omen>()
  for event in events {
    sign = sign_for(event.happening) else continue
    color = if sign.is_good {
      color_of(event.hero)
    } else if sign == :doubt {
      "#ff6f61"
    } else {
      "#bfa88a"
    }

    omen = Omen { room: event.room, sign, color }
    if not omens.has(omen) { omens.push(omen) }
  }

  omens
}
