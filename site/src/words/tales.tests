import ../rules/grid { Room }

fn homecoming(step: Int) -> Event {
  Event { step, hero: :philon, room: Room { x: 0, y: 0 }, happening: :got_home }
}

test "the news is of the latest step, and stops at three events" {
  line = "Philon steps out into the daylight."
  expect news(:coward, []) == billing_of(:coward).welcome
  expect news(:coward, [1, 2].map(homecoming)) == line
  expect news(:coward, [2, 2, 2].map(homecoming)) == "{line} {line} {line}"
  expect news(:coward, [2, 2, 2, 2].map(homecoming))
    == "{line} {line} {line} The diary has the rest."
}
