// A drawing of each encounter, as a vase painter might do it, about 80 units across and centered on
// the origin. Shapes are in the color `--paint`, and the details are scratched through to `--clay`.
import ../rules/encounters { Encounter }

pub view Emblem(encounter: Encounter) {
  <g class="painted" data-emblem={encounter.name}>
    match encounter {
      :bones => <Bones/>
      :lion => <Lion/>
      :poet => <Poet/>
      :sphinx => <Sphinx/>
      :supper => <Supper/>
      :apple => <Apple/>
      :hoard => <Hoard/>
      :lamb => <Lamb/>
      :shade => <Shade/>
      :host => <BullsHead/>
      :pool => <Pool/>
      :weaver => <Weaver/>
      :hearth => <Hearth/>
      :bridge => <Bridge/>
      :olive => <Olive/>
    }
  </g>
}

// An emblem that stands by itself, outside any other drawing.
pub view EmblemIcon(encounter: Encounter) {
  <svg class="emblem-icon" viewBox="-42 -42 84 84" aria-hidden="true">
    <Emblem encounter={encounter}/>
  </svg>
}

view Bones() {
  <path class="limb" d="M-25 29 L25 13 M-25 13 L25 29"/>
  <path class="blob" d="M-28 27h0 M-26 33h0 M28 15h0 M26 9h0 M-28 15h0 M-26 9h0 M28 27h0 M26 33h0"/>
  <path class="edged" d="M-19 -12 a19 19 0 1 1 38 0 q0 9 -8 12 v11 h-22 v-11 q-8 -3 -8 -12z"/>
  <path class="bare" d="M-13 -11 a5 5.5 0 1 0 0 -.1z M3 -11 a5 5.5 0 1 0 0 -.1z M0 -6 l3 6 h-6z"/>
  <path class="scratch" d="M-5 5 v6 M0 5 v6 M5 5 v6 M4 -30 l-2 5 l4 3"/>
}

view Lion() {
  <path class="brush" d="M-25 2 C-40 0 -27 -16 -34 -22"/>
  <path d="M-34 -19 q-7 -5 -2 -12 q7 6 2 12z"/>
  <path d="M-24 -2 C-12 -6 4 -6 20 -2 L21 27 q6 0 6 5 h-14 L11 17 C2 17 -6 13 -12 12 L-18 21 V27 q6 0 6 5 h-13 V19 C-29 12 -30 2 -24 -2z"/>
  <path d="M4 14 L1 27 q6 0 6 5 h-13 L-4 12z"/>
  <path
    class="edged"
    d="M16 -33 l6 5 l8 -1 l1 8 l7 5 l-4 7 l3 8 l-7 3 l-2 8 l-8 -2 l-5 7 l-5 -7 l-8 1 l-1 -8 l-7 -4 l4 -7 l-3 -8 l7 -3 l3 -8 l7 1z"
  />
  <path
    class="scratch"
    d="M6 -18 q10 -7 20 0 q2 14 -10 22 q-12 -8 -10 -22z M10 -13 h3 M19 -13 h3 M16 -6 v4 m-4 1 q4 1 4 -1 q0 2 4 1 M-20 4 q6 2 5 9"
  />
  <path class="bare" d="M13 -8 h6 l-3 4z"/>
}

view Poet() {
  <circle cx="-17" cy="-23" r="9"/>
  <path d="M-11 -26 l6 6 l-4 1 l1 9 l-9 -4z M-24 -12 q8 -3 13 1 l3 20 l5 24 h-29 q5 -24 8 -45z"/>
  <path
    class="scratch"
    d="M-26 -24 l14 -5 M-22 -8 q6 14 13 17 M-23 14 l-2 17 M-17 14 v17 M-11 15 l3 16"
  />
  <path class="limb" d="M-14 -6 L-2 4 L8 0"/>
  <path class="limb" d="M5 -27 q5 2 2 11 C1 2 8 12 18 12 C28 12 35 2 29 -16 q-3 -9 2 -11"/>
  <path class="brush" d="M5 -19 H31"/>
  <path class="hair" d="M13.5 -19 V10 M18 -19 V10 M22.5 -19 V10"/>
  <ellipse cx="18" cy="13" rx="10" ry="6"/>
}

view Sphinx() {
  <path class="brush" d="M-25 28 C-39 26 -30 12 -36 8"/>
  <path d="M-27 32 C-32 14 -16 8 -2 4 L8 -12 h13 C25 -2 23 8 22 12 V27 q7 0 7 5 h-15 L11 17 L-2 23 v4 q7 0 7 5z"/>
  <path
    class="edged"
    d="M10 4 C-10 10 -30 -2 -30 -20 C-30 -32 -18 -36 -13 -29 C-20 -25 -14 -14 -2 -12 C6 -11 12 -4 10 4z"
  />
  <path
    class="scratch"
    d="M2 -1 C-12 1 -23 -8 -24 -22 M0 -7 C-8 -7 -15 -11 -18 -17 M-18 20 q10 -6 14 5"
  />
  <path d="M6 -10 C2 -26 8 -32 15 -32 q8 0 9 8 l4 6 l-4 1 q0 7 -6 7z M7 -32 l-1 -6 h17 l-1 6z"/>
  <path class="scratch" d="M18 -23 h3 M21 -29 q-9 2 -8 17"/>
}

view Supper() {
  <path d="M-35 8 h70 v6 h-70z"/>
  <path class="limb" d="M-25 14 q4 9 -3 17 M25 14 q-4 9 3 17"/>
  <path d="M-22 -32 h14 l-3 4 v6 C2 -16 -3 -2 -11 3 l3 3 h-14 l3 -3 C-27 -2 -32 -16 -19 -22 v-6z"/>
  <path class="brush" d="M-19 -27 q-11 -1 -8 10 M-11 -27 q11 -1 8 10"/>
  <path class="scratch" d="M-25 -14 h20 M-24 -9 h18"/>
  <path d="M3 -7 h30 q-2 8 -12 9 l3 4 h-12 l3 -4 q-10 -1 -12 -9z M18 -23 c1 5 7 6 6 11 q-6 6 -12 0 c-1 -5 5 -6 6 -11z"/>
}

view Apple() {
  <path d="M0 -11 C14 -21 27 -9 24 7 C22 22 11 33 0 27 C-11 33 -22 22 -24 7 C-27 -9 -14 -21 0 -11z M3 -20 q4 -13 18 -11 q-3 14 -18 11z"/>
  <path
    class="brush"
    d="M0 -11 q0 -10 -5 -16 M-30 -18 l-5 -4 M-32 4 h-6 M-28 24 l-5 4 M30 -16 l5 -4 M32 4 h6 M28 24 l5 4"
  />
  <path class="scratch" d="M-17 4 q-1 -9 7 -11 M3 -4 l-5 9 l7 5 l-5 10"/>
}

view Hoard() {
  <path d="M-33 32 V6 h44 v26z M-33 -6 l4 -20 q18 -8 36 0 l4 20z"/>
  <path class="beads" d="M-27 2 h33"/>
  <path class="scratch" d="M-24 8 v24 M2 8 v24 M-22 -8 l2 -19 M0 -8 l-2 -19 M-14 11 h6 v9 h-6z"/>
  <circle class="edged" cx="19" cy="25" r="7.5"/>
  <circle class="edged" cx="32" cy="25" r="7.5"/>
  <circle class="edged" cx="25" cy="13" r="7.5"/>
  <path d="M25 -24 l3 8 l8 3 l-8 3 l-3 8 l-3 -8 l-8 -3 l8 -3z"/>
}

view Lamb() {
  <path class="limb" d="M-19 14 l-2 16 M-10 16 v14 M5 16 v14 M13 13 l3 17"/>
  <path d="M-25 -4 a8 8 0 0 1 11 -7 a8 8 0 0 1 14 0 a8 8 0 0 1 14 4 a8 8 0 0 1 4 14 a8 8 0 0 1 -10 10 a8 8 0 0 1 -14 1 a8 8 0 0 1 -14 -2 a8 8 0 0 1 -7 -11 a6 6 0 1 1 2 -9z"/>
  <path class="edged" d="M13 -22 q10 -8 17 2 l6 10 q0 7 -8 6 q-14 -2 -15 -18z"/>
  <path class="edged" d="M17 -22 q-9 -5 -16 2 q8 7 16 -2z"/>
  <path
    class="scratch"
    d="M25 -16 h.5 M-17 2 a3.5 3.5 0 1 1 4 4 M-5 -2 a3.5 3.5 0 1 1 4 4 M2 9 a3.5 3.5 0 1 1 4 4"
  />
}

view Shade() {
  <path d="M2 -35 C16 -35 18 -22 16 -13 C20 -8 28 -6 34 -8 C32 2 22 4 17 2 C18 16 10 28 0 33 q2 -6 -1 -10 q-6 9 -16 10 q4 -6 3 -11 q-8 6 -18 4 C-14 14 -16 -4 -13 -18 C-12 -28 -7 -35 2 -35z"/>
  <ellipse class="bare" cx="5" cy="-21" rx="7" ry="8.5"/>
  <path class="hair" d="M1 -22 q1.5 2 3 0 M7 -22 q1.5 2 3 0"/>
  <path class="scratch" d="M-6 -8 q8 10 22 8 M-6 2 q0 10 -7 17 M4 7 q0 8 -4 14"/>
}

view BullsHead() {
  <path d="M-11 -16 C-30 -14 -38 -24 -30 -39 C-29 -28 -22 -25 -9 -26z M11 -16 C30 -14 38 -24 30 -39 C29 -28 22 -25 9 -26z M-15 -12 q-11 -3 -17 4 q8 8 18 3z M15 -12 q11 -3 17 4 q-8 8 -18 3z"/>
  <path
    class="edged"
    d="M-14 -24 q14 -9 28 0 C20 -12 16 0 13 7 C19 24 8 25 0 25 C-8 25 -19 24 -13 7 C-16 0 -20 -12 -14 -24z"
  />
  <path
    class="scratch"
    d="M-12 -8 a4.8 4.8 0 1 0 0 -.1 M2.4 -8 a4.8 4.8 0 1 0 0 -.1 M-2.4 -9 h4.8 M-7 -8 h.1 M7 -8 h.1 M-12 8 q12 -7 24 0 M-6 11 l1 2 M6 11 l-1 2 M-7 18 q7 4 14 0 M-7 -21 q3 5 7 0 q4 5 7 0"
  />
  <path d="M0 32 l-12 -5 v11z M0 32 l12 -5 v11z"/>
  <circle cy="32" r="3"/>
}

view Pool() {
  <ellipse cy="14" rx="36" ry="18"/>
  <path
    class="scratch"
    d="M-8 14 a10 3.5 0 1 0 0 -.1 M-20 12 a22 9 0 0 0 30 10 M24 16 a22 9 0 0 0 -28 -11"
  />
  <path
    class="brush"
    d="M-24 2 q0 -14 -4 -24 M-18 0 q0 -14 3 -26 M-29 5 q-2 -9 -8 -14 M24 2 q0 -10 6 -16"
  />
  <path class="limb" d="M-27.5 -20 l-2 -7 M-15.5 -23 l1.5 -8"/>
  <path d="M6 -26 q10 14 0 15 q-10 -1 0 -15z"/>
}

view Weaver() {
  <path class="brush" d="M-2 33 V-32 M34 33 V-32 M-6 -27 H38"/>
  <path d="M2 -24 h28 v22 h-28z"/>
  <path class="scratch" d="M3 -9 h5 v-8 h6 v8 h5 v-8 h6 v8 h4"/>
  <path class="hair" d="M5 -2 V20 M12 -2 V20 M20 -2 V20 M27 -2 V20"/>
  <path d="M5 17 l3 9 h-6z M12 17 l3 9 h-6z M20 17 l3 9 h-6z M27 17 l3 9 h-6z"/>
  <circle cx="-22" cy="-21" r="8"/>
  <circle cx="-31" cy="-26" r="5"/>
  <path d="M-16 -24 l5 6 l-5 1z M-28 -11 q6 -3 11 0 l-1 13 l8 31 h-27 l9 -31z"/>
  <path class="limb" d="M-20 -7 L-10 0 L-2 -6"/>
  <path class="scratch" d="M-28 3 h10 M-27 10 l-4 21 M-23 10 v21 M-19 10 l4 21"/>
}

view Hearth() {
  <path d="M0 -38 C4 -26 14 -24 12 -14 q5 -2 6 -9 C26 -12 22 -3 16 0 H-16 C-24 -6 -22 -16 -15 -23 q0 7 4 9 C-12 -24 -2 -26 0 -38z"/>
  <path class="bare" d="M0 -17 C10 -7 7 -1 4 0 h-8 C-8 -3 -7 -9 0 -17z"/>
  <path d="M-31 3 h62 C28 16 14 20 0 20 C-14 20 -28 16 -31 3z"/>
  <path class="limb" d="M-15 17 l-7 15 M0 19 v13 M15 17 l7 15"/>
  <path class="scratch" d="M-22 8 l5 5 l6 -5 l5 5 l6 -5 l6 5 l5 -5 l6 5 l5 -5"/>
}

view Bridge() {
  <path d="M-38 0 h14 l2 12 l-4 7 l5 14 h-17z M38 0 h-14 l-3 9 l4 9 l-4 15 h17z"/>
  <path class="brush" d="M-28 0 V-26 M28 0 V-26 M-28 -21 Q0 -1 28 -21"/>
  <path
    class="hair"
    d="M-17 -14 V2 M-6 -11 V5 M6 -11 V5 M17 -14 V2 M-14 24 q3.5 -5 7 0 t7 0 t7 0 t7 0 M-14 31 q3.5 -5 7 0 t7 0 t7 0 t7 0"
  />
  <path class="limb" d="M-26 0 Q0 13 26 0"/>
}

view Olive() {
  <path d="M-13 33 C0 24 -10 14 -4 4 L-18 -8 l3 -3 L-1 -2 L1 -18 h4 L5 -1 L19 -10 l2 3 L7 6 C2 16 8 24 15 33z"/>
  <path class="scratch" d="M1 8 q-3 10 2 21"/>
  for (x, y, turn) in [
    (-17, -9, -150), (-17, -9, -100), (-14, -6, 165), (3, -17, -90), (3, -17, -135), (3, -17, -45),
    (20, -8, -25), (20, -8, -75), (16, -5, 25),
  ]
      key turn {
    <path d="M0 0 q9 -8 20 0 q-11 8 -20 0z" transform="translate({x} {y}) rotate({turn})"/>
  }
  <path class="blob" d="M-7 -13h0 M12 -14h0 M-18 7h0 M19 10h0"/>
}
