import ./grid { Room }

const corner = Room { x: 0, y: 0 }
const gap = Spot.passage(corner.passage(:east))

test "a glimpse is remembered for the mind's span, and no longer" {
  step = each(3, 4, 5, 6)
  var mind = Mind(3)
  mind.observe([Sighting { spot: gap, look: :wall }], 2)
  mind.observe([Sighting { spot: gap, look: :doorway }], step)
  expect mind.doubts.size == if step <= 5 { 1 } else { 0 }
}

test "what's on the map is never forgotten, even after it has only been glimpsed again" {
  var mind = Mind(3)
  mind.observe([Sighting { spot: gap, look: :wall, is_inked: true }], 0)
  mind.observe([Sighting { spot: gap, look: :wall }], 1)
  mind.observe([Sighting { spot: gap, look: :doorway }], 500)
  expect mind.doubts
    == [Doubt { spot: gap, believed: :wall, found: :doorway, step: 500, was_inked: true }]
}

test "something new is no surprise, however strange" {
  var mind = Mind(3)
  mind.observe([Sighting { spot: :room(corner), look: :holds(:lion) }], 0)
  expect mind.suspicion() == :at_ease
}

test "a contradiction is counted once, and a second one settles the matter" {
  var mind = Mind(3)
  mind.observe([Sighting { spot: :room(corner), look: :empty }], 0)
  for step in 1..=2 {
    mind.observe([Sighting { spot: :room(corner), look: :holds(:lion) }], step)
  }

  expect mind.suspicion() == :uneasy
  mind.observe([Sighting { spot: :room(corner), look: :empty }], 3)
  expect mind.suspicion() == :certain
}

test "two contradictions in one look are two doubts, and an earlier doubt stays as it was" {
  var mind = Mind(3)
  room = Spot.room(corner)
  mind.observe(
    [Sighting { spot: gap, look: :wall, is_inked: true }, Sighting { spot: room, look: :empty }],
    0,
  )
  mind.observe([Sighting { spot: gap, look: :doorway }], 1)
  mind.observe(
    [Sighting { spot: room, look: :holds(:lion) }, Sighting { spot: gap, look: :wall }],
    2,
  )
  expect mind.doubts == [
    Doubt { spot: gap, believed: :wall, found: :doorway, step: 1, was_inked: true },
    Doubt { spot: room, believed: :empty, found: :holds(:lion), step: 2, was_inked: false },
    Doubt { spot: gap, believed: :doorway, found: :wall, step: 2, was_inked: true },
  ]
}
