.guest {
  flex: none;
  padding: 0.55rem 0.65rem;
  border: 1px solid var(--edge);
  border-radius: var(--radius);
  background: var(--panel);
  line-height: 1.2;
}

header { --size: 2.6rem; display: flex; align-items: center; gap: 0.55rem }
header div { flex: 1 }
h2 { display: flex; align-items: center; justify-content: space-between; margin: 0; color: var(--hue); font-size: 1.1rem }
p { margin: 0; font-size: 0.85rem }
header p { font-style: italic }
.traits { color: var(--faded); font-size: 0.75rem }
.traits b { color: var(--cream); font-weight: 400 }

.suspicion { display: flex; align-items: center; gap: 0.25rem; color: var(--faded); font-size: 0.75rem; font-weight: 400 }
.suspicion[data-level="uneasy"] { color: var(--gold) }
.suspicion[data-level="certain"] { color: var(--alarm) }

ol { display: grid; grid-template-columns: repeat(3, 1fr); gap: 0.3rem; margin: 0.45rem 0; padding: 0 }

li {
  --clay: var(--glaze);
  --size: 2rem;
  display: grid;
  grid-template-columns: auto auto;
  place-content: start center;
  align-items: center;
  gap: 0.05rem 0.2rem;
  margin: 0;
  padding: 0.25rem 0.15rem;
  border: 1px solid transparent;
  border-radius: 4px;
  background: var(--clay);
  font-size: 0.72rem;
  transition: background 400ms;
}

li > :global(svg) { justify-self: end }
li span { grid-column: 1 / -1; text-align: center }
li[aria-current] { border-color: var(--hue) }
li.done { --clay: var(--hue); --paint: var(--glaze); color: var(--glaze) }
