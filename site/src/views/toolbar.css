/* In a short window the players' pictures shrink, since there's no room for a second column. */
.tray { display: flex; flex-direction: column; gap: 0.4rem; width: 5.2rem; padding-top: 0.6rem }
.tray h2 { margin: 0; color: var(--faded); font-size: 0.7rem; font-weight: 400; letter-spacing: 0.08em; text-align: center; text-transform: uppercase }

.player {
  --clay: var(--panel);
  --size: 2.4rem;
  flex: 0 1 auto;
  flex-direction: column;
  gap: 0;
  height: auto;
  min-height: 0;
  min-width: 4.1rem;
  padding: 0.3rem 0.35rem 0.15rem;
  border: 1px solid var(--terracotta);
  background: var(--clay);
  color: var(--cream);
  font-size: 0.8rem;
}

.player :global(.emblem-icon) { flex-shrink: 1; min-height: 0 }
.player small { color: var(--faded); font-size: inherit }
.player.on-stage { --paint: #96674a; border-color: var(--edge) }
.player[aria-pressed="true"] { --clay: var(--gold); --paint: var(--glaze); color: var(--glaze) }
.player[aria-pressed="true"] small { color: inherit }

.gauges { display: flex; gap: 1.1rem; margin: 0 }
.gauges div { display: block }
.gauges dt { color: var(--faded); font-size: 0.7rem; letter-spacing: 0.08em; text-transform: uppercase }
.gauges dd { display: flex; align-items: center; gap: 0.25rem; margin: 0; white-space: nowrap }
.gauges dd :global(svg) { color: var(--gold) }
.low { color: var(--alarm) }
.pip { width: 0.7rem; height: 0.7rem; border: 2px solid var(--gold); border-radius: 50%; background: var(--gold) }
.pip.spent { border-color: #6b5535; background: none }

.spares { display: flex; flex: 1; justify-content: center; gap: 0.3rem; margin: 0; font-size: 0.8rem }
.spares div { display: flex; flex: 1; flex-direction: column; justify-content: center; align-items: center; gap: 0; padding: 0.1rem 0.2rem; border: 1px dashed var(--lean); border-radius: var(--radius); color: var(--lean); line-height: 1.2 }
.spares div:first-child { flex-grow: 1.3 }
.spares .in-use { border-style: solid; background: var(--lean); color: var(--glaze) }
.spares dt { color: inherit; font-size: 0.7rem; letter-spacing: 0.08em; text-transform: uppercase }
.spares dd { margin: 0; font-weight: 700; white-space: nowrap }

@media (max-width: 62rem) {
  .tray { flex-flow: row wrap; justify-content: center; align-items: center; gap: 0.3rem; width: auto; padding: 0 }
  .tray h2 { display: none }
  .player { --size: 2.1rem; min-width: 3.9rem; padding-inline: 0.15rem; font-size: 0.72rem }
  .gauges { flex: 1 1 auto; justify-content: center }
  .gauges div { display: flex; align-items: center; gap: 0.4rem }
}
