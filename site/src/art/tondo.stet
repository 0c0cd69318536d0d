// The picture in the bottom of a wine cup: the host tiptoes behind a guest, with a wall on one
// hand.
import ./emblems { Emblem }

const keys_in_border = 36

pub view Tondo() {
  <svg
    class="tondo"
    viewBox="-205 -205 410 410"
    role="img"
    aria-label="A minotaur tiptoes behind a visitor, carrying a wall like a waiter's tray."
  >
    <circle class="clay" r="203"/>
    <g class="painted">
      <circle class="brush" r="198"/>
      <circle class="brush" r="166"/>
      for i in 0..keys_in_border {
        <path
          class="brush"
          d="M-15.2 -173 H10 V-191 H-10 V-179 H3 V-185 H-4 M10 -173 H15.2"
          transform="rotate({i * 360 / keys_in_border})"
        />
      }
      <path d="M-125 108 H125 A166 166 0 0 1 -125 108z"/>
      <path
        class="scratch"
        d="M-112 116 H112 M0 148 v-8 h-9 v15 h18 v-22 h-27 v22 M18 155 v-29 h-45 v29 M27 126 v29"
      />
      <g transform="translate(4 4) scale(0.96)"><Host/></g>
      <Guest/>
    </g>
  </svg>
}

view Host() {
  <path class="brush" d="M-74 16 C-104 22 -110 -4 -128 10"/>
  <path d="M-125 6 q-14 -2 -17 14 q15 2 17 -14z"/>
  <path d="M-78 30 C-80 46 -80 54 -83 60 C-94 62 -102 74 -112 84 L-108 107 h14 L-101 88 C-90 82 -76 76 -68 68 C-60 58 -52 46 -50 32z"/>
  <path d="M-50 16 C-30 18 -12 26 -2 38 C-2 52 -12 68 -18 82 L-4 96 L-14 103 L-31 86 C-30 72 -30 58 -22 47 C-34 48 -48 46 -58 40z"/>
  <path d="M-88 -58 Q-52 -76 -18 -58 C-20 -34 -30 -22 -34 -12 C-32 -4 -34 4 -38 8 H-72 C-72 -20 -84 -34 -88 -58z"/>
  <path class="edged" d="M-74 4 H-36 L-22 32 Q-52 50 -84 38z"/>
  <path
    class="scratch"
    d="M-75 11 H-33 M-81 31 Q-53 42 -26 26 M-68 13 l-4 19 M-59 13 l-1 21 M-50 13 l2 20 M-41 13 l5 16 M-74 -38 q11 9 21 0 q11 9 22 0 M-54 -12 a2.5 2.5 0 1 0 1 0"
  />
  <path d="M-26 -62 C-12 -60 -2 -54 6 -48 L18 -72 l-6 -4 h34 l-3 5 l-16 3 C24 -52 20 -40 12 -30 C-4 -32 -16 -36 -28 -42z"/>
  <path d="M-82 -60 C-94 -56 -102 -48 -108 -42 L-120 -58 l-8 3 C-124 -42 -120 -32 -111 -24 C-98 -28 -86 -34 -78 -42z"/>
  <path d="M-140 -74 h34 q-3 9 -14 10 v5 h-6 v-5 q-11 -1 -14 -10z"/>
  <g class="load">
    <path d="M2 -124 h84 v46 h-84z"/>
    <path
      class="scratch"
      d="M2 -109 h84 M2 -93 h84 M30 -124 v15 M58 -124 v15 M16 -109 v16 M44 -109 v16 M72 -109 v16 M30 -93 v15 M58 -93 v15"
    />
  </g>
  <g transform="translate(-52 -96) scale(1.3) rotate(-5)"><Emblem encounter={:host}/></g>
}

view Guest() {
  <circle cx="84" cy="-8" r="11"/>
  <path class="blob" d="M75 -13h0 M80 -18h0 M87 -19h0 M73 -6h0"/>
  <path d="M93 -12 l7 8 l-6 2z M73 6 q10 -4 18 0 l-1 26 l9 28 H63 l10 -28z"/>
  <path class="scratch" d="M88 -9 h3 M73 31 h17 M75 37 l-5 20 M81 37 v20 M87 37 l5 20"/>
  <path d="M69 58 L64 80 L50 97 l9 10 h9 l-9 -10 L73 83 L81 58z M83 58 L96 80 L99 107 h17 l-10 -6 L105 77 L95 58z"/>
  <path class="limb" d="M87 11 L104 24 L122 12 M76 11 L62 26 L58 40"/>
  <path d="M114 2 h26 q-3 8 -14 8 q-10 0 -12 -8z M43 38 l22 4 l-3 15 l-22 -4z"/>
  <path class="scratch" d="M46 43 l14 2 l-1 7 l-8 -1 v-3"/>
  <path class="flame" d="M136 -1 q-9 -8 1 -22 q8 14 -1 22z"/>
}
