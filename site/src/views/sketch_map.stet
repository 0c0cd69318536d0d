// The map that one visitor has drawn, with what they still remember pencilled in around it. It's
// drawn only from their mind and their story, so it's wrong wherever they are.
import ../art/emblems { Emblem }
import ../rules/encounters { Encounter }
import ../rules/events { trail_of }
import ../rules/grid { Spot }
import ../rules/maze { Maze }
import ../rules/mind { Note }
import ../rules/visitor { Visitor }
import ./geometry { center, placement, room_size, trail_points, view_box }

// The maze gives nothing but the size of the sheet. A keepsake also has the story drawn in.
pub view SketchMap(visitor: Visitor, maze: Maze, step: Int, is_keepsake: Bool = false) {
  <svg
    class="sketch"
    viewBox={view_box(maze, 24)}
    role="img"
    aria-label="{visitor.hero().title}'s map"
  >
    <rect class="border" width={maze.width * room_size} height={maze.height * room_size}/>
    <polyline class="walked" points={trail_points(trail_of(visitor, 0).rooms, 7)}/>
    for spot in maze.spots() key spot {
      if visitor.mind.recall(spot, step) is some(note) { <Mark spot={spot} note={note}/> }
    }
    for at, scene in visitor.story.scenes key at {
      if is_keepsake
          and visitor.story.beat_at(at) is not none
          and scene.encounter is some(encounter) {
        <Doodle encounter={encounter} spot={:room(scene.room)}/>
      }
    }
    for i, doubt in visitor.mind.doubts key i {
      <g class="query" transform={position_of(doubt.spot)}><circle r="30"/></g>
    }
    <path
      class="here"
      d="M-13 -13 L13 13 M13 -13 L-13 13"
      transform={center(visitor.room).translation()}
    />
  </svg>
}

view Mark(spot: Spot, note: Note) {
  if note.look == :wall {
    <path
      class={if note.is_inked { "inked" } else { "pencilled" }}
      d="M-51 1 Q-25 -5 0 0 T51 -1"
      transform={position_of(spot)}
    />
  } else if note.look is :holds(encounter) {
    <Doodle encounter={encounter} spot={spot}/>
  }
}

view Doodle(encounter: Encounter, spot: Spot) {
  <g class="doodle" transform="{position_of(spot)} scale(0.85)"><Emblem encounter={encounter}/></g>
}

fn position_of(spot: Spot) -> Text {
  match spot {
    :room(room) => center(room).translation()
    :passage(passage) => placement(passage)
  }
}
