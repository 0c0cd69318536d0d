.cover { max-width: 72rem; margin: 0 auto; padding: 1.5rem 1.25rem 3rem }
header { display: grid; grid-template-columns: minmax(0, 24rem) minmax(0, 30rem); justify-content: center; align-items: center; gap: 1.25rem 3.5rem }
h1 { margin: 0 0 1rem; font-size: clamp(2.4rem, 6vw, 3.8rem); font-weight: 400; line-height: 1 }
h1 em { display: block; color: var(--terracotta) }
header p { margin: 0 0 0.7rem; font-size: 1.12rem; line-height: 1.45 }
header .button { min-height: 2.9rem; margin-top: 0.6rem; padding-inline: 1.3rem; font-size: 1.05rem }
.farewell { color: var(--gold); font-style: italic }

h2 {
  display: flex;
  align-items: center;
  gap: 1rem;
  margin: 1.5rem 0 0.9rem;
  color: var(--terracotta);
  font-size: 0.85rem;
  font-weight: 400;
  letter-spacing: 0.16em;
  text-transform: uppercase;
}

h2::before, h2::after { content: ""; flex: 1; height: 5px; border-block: 1px solid var(--edge) }

ol { display: grid; grid-template-columns: repeat(auto-fill, minmax(min(20rem, 100%), 1fr)); gap: 0.8rem; margin: 0; padding: 0; list-style: none }
li { display: grid; grid-template-rows: 1fr auto; margin: 0 }

.booking {
  display: grid;
  grid-template: auto 1fr auto / 4.8rem 1fr;
  gap: 0.1rem 0.8rem;
  padding: 0.7rem 0.9rem 0.4rem;
  border-radius: var(--radius) var(--radius) 0 0;
  background: var(--panel);
  color: inherit;
}

.lean { display: grid; align-content: center; min-height: 2.4rem; margin: 0; padding: 0.2rem 0.9rem; border-radius: 0 0 var(--radius) var(--radius) }
.lean .season { color: var(--lean) }
.shut { display: flex; align-items: center; gap: 0.4rem; color: var(--faded); font-size: 0.75rem; line-height: 1.2 }

.booking, .lean {
  border: 1px solid var(--edge);
  text-decoration: none;
  transition: border-color 150ms;
}

.booking:hover { border-color: var(--terracotta) }
a.lean:hover { border-color: var(--lean) }
.faces { --size: 2.4rem; display: flex; grid-row: 1 / 3; flex-wrap: wrap; place-content: center }
.faces:has(> :global(:only-child)) { --size: 3.8rem }
h3 { margin: 0; font-size: 1.05rem }
.booking p { margin: 0; color: var(--faded); font-size: 0.88rem; line-height: 1.25 }
footer { display: flex; grid-column: 1 / -1; flex-wrap: wrap; align-items: center; gap: 0 0.4rem }
footer small { margin-left: auto; color: var(--gold); font-size: 0.75rem }
.season { min-width: 5.2rem; color: var(--faded); font-size: 0.75rem; white-space: nowrap }
.wreaths { --size: 1.5rem; display: flex; gap: 0.1rem }

@media (max-width: 46rem) {
  header { grid-template-columns: minmax(0, 26rem); text-align: center }
  header > :global(svg) { max-width: 17rem; margin: 0 auto }
}
