import ./grid { Room }
import ./staging { visit_after }

const glimpsed = Spot.room(Room { x: 0, y: 0 })
const walked = Spot.passage(Room { x: 0, y: 1 }.passage(:east))

test "a glimpsed room fades from memory, and a walked passage stays on the map" {
  exposures =
    ["", "1:", "2:"].map(moves => exposure_of(visit_after(:coward, :ordinary, moves), glimpsed))
  expect exposures == [:in_sight(:philon), :remembered(:philon, 1), :unknown]
  expect exposure_of(visit_after(:coward, :ordinary, "3:"), walked) == :mapped(:philon)
}

test "the longest memory in the party is the one that counts" {
  expect exposure_of(visit_after(:friends, :ordinary, "2:"), glimpsed) == :remembered(:melitta, 3)
}

test "a change belies a memory only until it fades" {
  expect not is_belied(visit_after(:coward, :ordinary, "1:"), glimpsed)
  expect is_belied(visit_after(:coward, :ordinary, "1: lion@A1"), glimpsed)
  expect not is_belied(visit_after(:coward, :ordinary, "1: lion@A1 2:"), glimpsed)
}

test "a change belies the memory of any guest, and not just the first" {
  // Ianthe has forgotten the entrance by now, but Melitta hasn't.
  visit = visit_after(:friends, :ordinary, "4: apple@A1")
  expect exposure_of(visit, glimpsed) == :remembered(:melitta, 1) and is_belied(visit, glimpsed)
}

test "what a guest knew no longer matters once they've gone home" {
  visit = visit_after(:coward, :ordinary, "3: A2-B2")
  expect exposure_of(visit, walked) == :mapped(:philon) and is_belied(visit, walked)
  later = visit.after([:walk])
  expect exposure_of(later, walked) == :unknown and not is_belied(later, walked)
}
