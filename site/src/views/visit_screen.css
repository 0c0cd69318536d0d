.visit {
  display: grid;
  grid-template: "stage header" auto "stage warning" auto "stage side" minmax(0, 1fr) / minmax(0, 1fr) 22rem;
  gap: 0 1.25rem;
  height: 100dvh;
  min-height: 36rem;
  max-width: 96rem;
  margin: 0 auto;
  padding: 0.75rem 1.25rem;
}

header { display: flex; grid-area: header; align-items: center; gap: 0.1rem; margin-bottom: 0.4rem }
hgroup { flex: 1; margin: 0 }
h1 { margin: 0; color: var(--terracotta); font-size: 1.05rem; line-height: 1.1 }
#season { margin: 0; color: var(--faded); font-size: 0.7rem; letter-spacing: 0.08em; line-height: 1.3; text-transform: uppercase }
.lean #season { color: var(--lean); font-weight: 700 }

.stage { display: grid; grid-area: stage; grid-template: auto minmax(0, 1fr) auto / minmax(0, 1fr); gap: 0.4rem; min-height: 0 }

.host {
  --size: 3.4rem;
  display: flex;
  align-items: center;
  gap: 0.9rem;
  min-height: 5.2rem;
  padding: 0.3rem 1rem;
  border: 1px solid var(--edge);
  border-radius: var(--radius);
  background: var(--panel);
  line-height: 1.3;
}

.host p { margin: 0 }
#advice { color: var(--gold); font-size: 0.92rem; font-style: italic }
#advice.complaint { color: var(--alarm) }

.labyrinth { display: grid; grid-template: minmax(0, 1fr) / auto minmax(0, 1fr); gap: 0.5rem }

.controls { display: flex; align-items: center; gap: 0.6rem 1.1rem }
.controls > :global(:first-child) { margin-right: auto }
.buttons { display: flex; gap: 0.4rem }
.buttons > * { min-height: 2.7rem }
.buttons .icon { width: 2.7rem; border: 1px solid var(--edge) }
.buttons .primary { min-width: 10.2rem }

/* The lean season's spares take the key's place, and the key goes in a row of its own. */
.lean .controls { flex-wrap: wrap; justify-content: end; row-gap: 0.3rem }
.lean .controls > :global(:first-child) { display: flex; flex-basis: 100%; flex-wrap: wrap; order: 1; justify-content: center }
.tidying { display: flex; flex: 1 1 26rem; gap: 0.3rem }
.tidying button { flex: 0 1 6.4rem; height: auto; min-height: 2.7rem; padding: 0 0.4rem; border: 1px solid var(--terracotta); background: var(--panel); color: var(--cream); font-size: 0.8rem; line-height: 1.15; white-space: normal }

/* Only one of the two warnings of unsaved progress is shown. visit_screen.stet says why there are two. */
.warning-beside { grid-area: warning }
.warning-below { display: none }

/* On a narrow screen the page scrolls, and the guests' cards go below the labyrinth. */
@media (max-width: 62rem) {
  .visit { grid-template: "header" "stage" "side" / minmax(0, 1fr); height: auto; max-width: 46rem; padding: 0.4rem 0.6rem 1.5rem }
  .stage { grid-template-rows: none; margin-bottom: 0.9rem }
  .host { --size: 2.5rem; gap: 0.6rem; min-height: 7.4rem; padding: 0.4rem 0.6rem; font-size: 0.88rem }
  #advice { font-size: 0.85rem }
  .labyrinth { display: flex; flex-direction: column-reverse; gap: 0 }
  .controls { flex-wrap: wrap; justify-content: space-between; gap: 0.5rem }
  .controls > :global(:first-child) { flex-basis: 100%; order: 1; justify-content: center }
  .tidying { flex-basis: 100% }
  .buttons { flex: 1 1 16rem }
  .buttons .primary { flex: 1 }
  .warning-beside { display: none }
  .warning-below:has(:global(p)) { display: block; flex-basis: 100% }
}
