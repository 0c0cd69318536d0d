// How safe it is to change a spot, going by what the visitors know of it.
import ./grid { Spot }
import ./heroes { Hero }
import ./mind { Sighting }
import ./visit { Visit }

// A spot that's `remembered` would raise a doubt if it were seen changed within that many steps.
pub type Exposure = in_sight(Hero) | mapped(Hero) | remembered(Hero, steps: Int) | unknown

pub fn exposure_of(visit: Visit, spot: Spot) -> Exposure {
  // If the page calls a spot unknown, nobody in the labyrinth can doubt it at the next step.
  claim if result is :unknown {
    every it in visit.visitors { it.is_home or it.mind.recall(spot, visit.step + 1) is none }
  }

  // It's lit on the board exactly when someone sees it, and otherwise whoever is named knows of it.
  claim (result is :in_sight(_)) == any it in visit.visitors { it.sees(visit.maze, spot) }
  claim if result is :mapped(hero) | :remembered(hero, _) {
    any it in visit.visitors {
      it.story.hero == hero
        and not it.is_home
        and it.mind.notes.get(spot) is some(note)
        and note.is_inked == (result is :mapped(_))
    }
  }

  if visit.watcher(spot) is some(hero) { return :in_sight(hero) }
  var exposure = Exposure.unknown
  for visitor in visit.visitors {
    invariant exposure is not :mapped(_) and exposure is not :in_sight(_)
    invariant if exposure is :remembered(hero, _) {
      any it in visit.visitors {
        it.story.hero == hero
          and not it.is_home
          and it.mind.notes.get(spot) is some(note)
          and not note.is_inked
      }
    }

    if visitor.is_home { continue }
    note = visitor.mind.recall(spot, visit.step + 1) else continue
    if note.is_inked { return :mapped(visitor.hero()) }
    steps = note.step + visitor.mind.span - visit.step
    if exposure is :remembered(_, longest) and longest >= steps { continue }
    exposure = :remembered(visitor.hero(), steps)
  }

  exposure
}

// Whether someone would doubt this spot if they saw it at the next step.
pub fn is_belied(visit: Visit, spot: Spot) -> Bool {
  claim result == any it in visit.visitors {
    not it.is_home
      and it.mind.contradiction(spot, visit.maze.look(spot), visit.step + 1) is not none
  }

  sighting = Sighting { spot, look: visit.maze.look(spot) }
  visit.visitors.any(
    it => not it.is_home and it.mind.doubt_of(sighting, visit.step + 1) is not none
  )
}
