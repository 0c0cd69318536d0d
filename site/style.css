@import "stet/look";

@palette { color: #e0803f; gray: warm }

/* The page is a Greek pot: black glaze, orange clay, and a little added white. */
:root {
  color-scheme: dark;
  --background: var(--glaze);
  --foreground: var(--cream);
  --font-sans: "Iowan Old Style", "Palatino Linotype", Palatino, "Book Antiqua", Georgia, "Liberation Serif", serif;
  --font-heading: var(--font-sans);
  --font-size: 17px;
  --radius: 6px;

  --glaze: #150f0c;
  --panel: #221812;
  --edge: #42301f;
  --terracotta: #e0803f;
  --cream: #f5e6c8;
  --faded: #bfa88a;
  --gold: #f4c55c;
  --ink: #7fb0ff;
  --lean: #b9a2ff;
  --alarm: #ff6f61;
  --papyrus: #efdfb9;
  --sepia: #3a2616;

  --paint: var(--terracotta);
  --clay: var(--panel);
}

html, body { background: var(--glaze); color: var(--cream) }
.primary:is(button, .button) { background: var(--terracotta); color: var(--glaze); font-weight: 700 }
.primary:is(button, .button):hover:not(:disabled) { background: #f09a5c }

/* A tip lies over the labyrinth, so clicks have to go through it. */
.tip { font-size: 0.85rem; pointer-events: none }

/* The brushes that the drawings are made with. */
.painted { fill: var(--paint); stroke-linecap: round; stroke-linejoin: round }
.painted :is(.hair, .brush, .limb, .blob, .beads) { fill: none; stroke: var(--paint) }
.painted .hair { stroke-width: 1.6 }
.painted .brush { stroke-width: 3 }
.painted .limb { stroke-width: 5 }
.painted .blob { stroke-width: 7 }
.painted .beads { stroke-width: 8; stroke-dasharray: 0 8 }
.painted .scratch { fill: none; stroke: var(--clay); stroke-width: 1.7 }
.painted .bare { fill: var(--clay) }
.painted .edged { stroke: var(--clay); stroke-width: 1.7 }
.emblem-icon { flex: none; width: var(--size, 2.5rem); height: var(--size, 2.5rem) }

@media (prefers-reduced-motion: reduce) {
  * { animation: none !important; transition: none !important }
}
