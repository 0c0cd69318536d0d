aside { display: flex; flex-direction: column; gap: 0.5rem; min-height: 0; overflow-y: auto; scrollbar-width: thin }
.papers :global([role="tablist"]) { gap: 0.7rem; margin: 0 }
.papers :global([role="tab"]) { padding-inline: 0.1rem; font-size: 0.8rem }
.papers :global([role="tabpanel"]) { margin: 0; padding: 0.5rem 0 0 }
.diary { margin: 0; padding: 0; font-size: 0.88rem; line-height: 1.3; list-style: none }
.diary li { margin: 0 0 0.4rem }
.diary b { color: var(--faded); font-weight: 400 }
.doubt { color: var(--alarm) }
