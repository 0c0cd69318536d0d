// The two ways in which a party can be received. In the lean season the company is on tour, and has
// left one actor and a few spare stones.

// The lamps last `extra_oil` steps longer than the party's own allowance.
pub table Season | title: Str        | extra_oil: Int {
  ordinary       | "Ordinary season" | 0
  lean           | "Lean season"     | 4
}

// How many passages can be out of place at once in the lean season.
pub const spare_stones = 2
