// What has happened to one hero, and how much of it adds up to a turning point.
import ./encounters { Encounter }
import ./grid { Room }
import ./heroes { Beat, Cue, Hero, cue_for }

// Where a hero stood after a step, and what and who was there too.
pub data Scene { room: Room, encounter: Encounter? = none, companions: List<Hero> = [] }

pub fn Scene.fits(self, cue: Cue) -> Bool {
  claim result
    == ((if cue.encounter is some(wanted) { @encounter == wanted })
      and (if cue.company is :beside(friend) { @companions.has(friend) })
      and (if cue.company is :away_from(friend) { not @companions.has(friend) }))

  is_in_company = match cue.company {
    :anyone => true
    :beside(hero) => @companions.has(hero)
    :away_from(hero) => not @companions.has(hero)
  }

  is_in_company and (cue.encounter is none or cue.encounter == @encounter)
}

// What can keep a beat from playing at its encounter: an earlier beat that's still to come, or else
// the wrong company.
pub type Snag = too_soon | without(Hero) | beside(Hero)

// There's a scene for each step, starting at 0. A beat's field is the step at which it played.
pub type Story {
  pub readonly hero: Hero,
  pub readonly scenes: List<Scene> = [],
  setup: Int? = none,
  test: Int? = none,
  witness: Int? = none,
}
  // Each beat is the first scene to fit it after the beat before.
  claim is_first(@scenes, cue_for(@hero, :setup), -1, @setup)
  claim is_first(@scenes, cue_for(@hero, :test), @setup, @test)
  claim is_first(@scenes, cue_for(@hero, :witness), @test, @witness)

spec fn is_first(scenes: [Scene], cue: Cue, previous: Int?, found: Int?) -> Bool {
  after = previous else return found is none
  at = found
    else return every step in 0..scenes.size { step <= after or not scenes[step].fits(cue) }
  after < at
    and 0 <= at < scenes.size
    and scenes[at].fits(cue)
    and every step in 0..at { step <= after or not scenes[step].fits(cue) }
}

pub fn Story.new(hero: Hero) -> Story { Story { hero } }

pub fn Story.step_of(self, beat: Beat) -> Int? {
  match beat {
    :setup => @setup
    :test => @test
    :witness => @witness
  }
}

// The beat that the hero is waiting for, or none once they've had all three.
pub fn Story.next_beat(self) -> Beat? {
  if @setup is none {
    :setup
  } else if @test is none {
    :test
  } else if @witness is none {
    :witness
  } else {
    none
  }
}

pub fn Story.beat_at(self, step: Int) -> Beat? {
  Beat.all.first_where(beat => @step_of(beat) == step)
}

// Whether the hero has had their turning point.
pub fn Story.has_turned(self) -> Bool {
  claim result == any first in 0..@scenes.size {
    any second in first + 1..@scenes.size {
      any third in second + 1..@scenes.size {
        @scenes[first].fits(cue_for(@hero, :setup))
          and @scenes[second].fits(cue_for(@hero, :test))
          and @scenes[third].fits(cue_for(@hero, :witness))
      }
    }
  }

  @witness is not none
}

// Adds a scene, and returns the beat that it played, if any.
pub fn Story.add(edit self, take scene: Scene) -> Beat? {
  claim @scenes == old @scenes + [scene] and @hero == old @hero

  step = @scenes.size
  played = if @next_beat() is some(beat) and scene.fits(cue_for(@hero, beat)) {
    some(beat)
  } else {
    none
  }

  @scenes.push(scene)
  match played {
    some(:setup) => @setup = step
    some(:test) => @test = step
    some(:witness) => @witness = step
    none => {}
  }

  played
}

// Why a beat didn't play, if its encounter was there at this step and it hadn't played before.
pub fn Story.snag_at(self, step: Int, beat: Beat) -> Snag? {
  scene = try @scenes.get(step)
  cue = cue_for(@hero, beat)
  if scene.encounter != try cue.encounter { return none }
  if @has_played(beat, step) { return none }
  if Beat.all[..Int(beat)].any(it => not @has_played(it, step)) { return :too_soon }
  match cue.company {
    :beside(friend) => :without(friend)
    :away_from(friend) => :beside(friend)
    :anyone => none
  }
}

fn Story.has_played(self, beat: Beat, by_step: Int) -> Bool {
  @step_of(beat) is some(step) and step <= by_step
}
