const somewhere = Room { x: 0, y: 0 }

fn story_of(hero: Hero, encounters: [Encounter], companions: [Hero] = []) -> Story {
  var story = Story(hero)
  for encounter in encounters {
    _ = story.add(Scene { room: somewhere, encounter, companions })
  }

  story
}

test "of the six orders, only setup, test, witness is a turning point" {
  expect story_of(:philon, [:bones, :lion, :poet]).has_turned()
  expect not story_of(:philon, [:bones, :poet, :lion]).has_turned()
  expect not story_of(:philon, [:lion, :bones, :poet]).has_turned()
  expect not story_of(:philon, [:lion, :poet, :bones]).has_turned()
  expect not story_of(:philon, [:poet, :bones, :lion]).has_turned()
  expect not story_of(:philon, [:poet, :lion, :bones]).has_turned()
}

test "an encounter that came too soon can be met again" {
  story = story_of(:philon, [:lion, :bones, :bones, :lion, :lamb, :poet, :lion])
  expect Beat.all.map(beat => story.step_of(beat)) == [some(1), some(3), some(5)]
  expect Beat.all.map(beat => story.snag_at(0, beat)) == [none, some(:too_soon), none]
  for step in 1..=7 {
    expect Beat.all.all(beat => story.snag_at(step, beat) is none)
  }
}

test "a quarrel takes two" {
  expect story_of(:ianthe, [:supper, :apple, :hearth], companions: [:melitta]).has_turned()
  expect story_of(:ianthe, [:supper, :apple, :hearth]).next_beat() == :setup
}

test "the miser is only tested while his niece is away" {
  expect story_of(:kreon, [:hoard, :lamb], companions: [:chloe]).next_beat() == :test
  var story = story_of(:kreon, [:hoard, :lamb])
  expect story.add(Scene { room: somewhere }) is none
  expect story.add(Scene { room: somewhere, companions: [:chloe] }) == :witness
}

// Whether the beat plays with the friend there, and whether it plays without them.
fn plays_with_and_without(hero: Hero, beat: Beat, friend: Hero) -> (Bool, Bool) {
  cue = cue_for(hero, beat)
  alone = Scene { room: somewhere, encounter: cue.encounter }
  (Scene { ..alone, companions: [friend] }.fits(cue), alone.fits(cue))
}

test plays_with_and_without {
  :melitta, :test, :ianthe    => (true, false)
  :chloe, :setup, :kreon      => (true, false)
  :chloe, :test, :kreon       => (false, true)
  :nikias, :witness, :myrrine => (true, false)
  :phoebe, :test, :theseus    => (false, true)
  :phoebe, :witness, :theseus => (true, false)
  :phoebe, :witness, :drakon  => (false, false)
  :theseus, :test, :phoebe    => (false, true)
  :theseus, :test, :drakon    => (true, true)
}
