// A wreath, which is gold if it has been earned.
pub view Wreath(is_earned: Bool) {
  <svg class="wreath" class.earned={is_earned} viewBox="-30 -30 60 60" aria-hidden="true">
    for side in [1, -1] {
      <g transform="scale({side} 1)">
        <path class="stem" d="M-4 25 A21 22 0 0 0 14 -15"/>
        for turn in [-18, -45, -72, -99, -126] {
          <path d="M0 21 q3 7 12 5 q-3 -7 -12 -5 q8 0 9 -8 q-8 0 -9 8z" transform="rotate({turn})"/>
        }
      </g>
    }
  </svg>
}
