import ./grid { Room }
import ./notation
import ./parties { Party }

const glimpsed = Spot.room(Room { x: 0, y: 0 })
const walked = Spot.passage(Room { x: 0, y: 1 }.passage(:east))

fn after(party: Party, moves: Str) -> Visit { party.arrive().after(notation.read(moves)) }

test "a glimpsed room fades from memory, and a walked passage stays on the map" {
  exposures = ["", "walk", "walk walk"].map(moves => exposure_of(after(:coward, moves), glimpsed))
  expect exposures == [:in_sight(:philon), :remembered(:philon, 1), :unknown]
  expect exposure_of(after(:coward, "walk walk walk"), walked) == :mapped(:philon)
}

test "the longest memory in the party is the one that counts" {
  expect exposure_of(after(:friends, "walk walk"), glimpsed) == :remembered(:melitta, 3)
}

test "a change belies a memory only until it fades" {
  expect not is_belied(after(:coward, "walk"), glimpsed)
  expect is_belied(after(:coward, "walk lion@A1"), glimpsed)
  expect not is_belied(after(:coward, "walk lion@A1 walk"), glimpsed)
}

test "a change belies the memory of any guest, and not just the first" {
  // Ianthe has forgotten the entrance by now, but Melitta hasn't.
  visit = after(:friends, "walk walk walk walk apple@A1")
  expect exposure_of(visit, glimpsed) == :remembered(:melitta, 1) and is_belied(visit, glimpsed)
}

test "what a guest knew no longer matters once they've gone home" {
  visit = after(:coward, "walk walk walk A2-B2")
  expect exposure_of(visit, walked) == :mapped(:philon) and is_belied(visit, walked)
  later = visit.after([:walk])
  expect exposure_of(later, walked) == :unknown and not is_belied(later, walked)
}
