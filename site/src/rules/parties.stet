// The parties that come to visit, and the labyrinth that each of them finds.
import ./encounters { Encounter }
import ./heroes { Beat, Hero, cue_for }
import ./plan
import ./seasons { Season }
import ./visit { Visit }
import ./visitor { Visitor }

// `oil` is the number of steps that the party's lamps will last in the ordinary season.
pub table Party | oil: Int {
  coward        | 16
  champion      | 22
  friends       | 24
  miser         | 28
  mourners      | 28
  legend        | 32
}

// A hero who will go off alone comes last, so that they can see which way the others choose.
pub table heroes_of(party: Party) -> List<Hero> {
  :coward   => [:philon]
  :champion => [:kallisto]
  :friends  => [:ianthe, :melitta]
  :miser    => [:chloe, :kreon]
  :mourners => [:myrrine, :nikias]
  :legend   => [:drakon, :phoebe, :theseus]
}

// The visit as it stands when the door has closed behind the party.
pub fn Party.arrive(self, season: Season = :ordinary) -> Visit {
  drawing = drawing_for(self)
  maze = plan.read(drawing)
  var visitors = heroes_of(self).map(hero => Visitor(hero, maze.entrance))
  for edit visitor in visitors {
    if visitor.hero() == :theseus { visitor.bring_map(maze, plan.dotted_rooms(drawing)) }
  }

  Visit(maze, visitors, @company(), @oil + season.extra_oil, season: season)
}

// The players that this party's stories call for.
internal fn Party.company(self) -> List<Encounter> {
  var company = List<Encounter>()
  for hero in heroes_of(self) {
    for beat in Beat.all {
      encounter = cue_for(hero, beat).encounter else continue
      if not encounter.is_landmark and not company.has(encounter) { company.push(encounter) }
    }
  }

  company
}

internal fn drawing_for(party: Party) -> Str {
  match party {
    :coward => """
      +---+---+---+---+---+
      |       |           |
      +   +---+   +---+   +
      | >         |       |
      +---+---+   +   +---+
      |           |       |
      +   +---+   +---+   +
      |         *         |
      +---+---+---+---+---+
      """
    :champion => """
      +---+---+---+---+---+---+
      |       | P     |     W |
      +   +   +---+   +   +---+
      |   |       |   |       |
      +   +---+   +---+---+   +
      | >     |           |   |
      +---+   +   +---+   +   +
      |           |         * |
      +---+---+---+---+---+---+
      """
    :friends => """
      +---+---+---+---+---+---+
      | >     |           |   |
      +---+   +   +---+   +   +
      |           |           |
      +   +---+---+   +---+   +
      |       |       | H |   |
      +   +   +   +---+   +   +
      |   |           |       |
      +   +---+---+   +---+---+
      |           |         * |
      +---+---+---+---+---+---+
      """
    :miser => """
      +---+---+---+---+---+---+---+
      |           |       |     * |
      +   +---+   +   +   +   +---+
      |   |           |           |
      +   +   +---+---+---+---+   +
      | >     |           |       |
      +---+   +   +---+   +   +---+
      |       |   | B     |       |
      +   +---+   +   +---+---+   +
      |               |           |
      +---+---+---+---+---+---+---+
      """
    :mourners => """
      +---+---+---+---+---+---+---+
      |       |           |       |
      +   +   +   +---+   +   +   +
      |   |       |     W |   |   |
      +   +---+---+   +---+   +   +
      | >     | O         |       |
      +---+   +   +---+   +---+   +
      |           |     B |   |   |
      +   +---+---+   +---+   +   +
      |           |         *     |
      +---+---+---+---+---+---+---+
      """
    :legend => """
      +---+---+---+---+---+---+---+
      |       |           |       |
      +   +   +   +---+   +   +   +
      |   |       | .   . |   |   |
      +   +---+---+   +---+   +   +
      |   | .   .   . | W     |   |
      +   +   +---+---+   +---+   +
      |     . |           |       |
      +---+   +   +---+   +   +---+
      | >   .         |         * |
      +---+---+---+---+---+---+---+
      """
  }
}
