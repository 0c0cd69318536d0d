.post { display: grid; gap: 0.8rem; max-width: 84rem; margin: 0 auto; padding: 1.2rem 1.25rem 2.5rem; text-align: center }
h1, p { margin: 0 }
h1 { font-size: 2.2rem; font-weight: 400 }
header p { color: var(--terracotta); font-size: 0.85rem; letter-spacing: 0.14em; text-transform: uppercase }
#effort { color: var(--faded); font-size: 0.9rem }

.laurels { --size: 2.8rem; display: flex; flex-wrap: wrap; justify-content: center; gap: 0.3rem 2rem; margin: 0; padding: 0 }
.laurels li { display: flex; align-items: center; gap: 0.4rem; margin: 0; color: #98836a; text-decoration: line-through }
.laurels .earned { color: var(--gold); text-decoration: none }

.letters { display: flex; flex-wrap: wrap; justify-content: center; align-items: start; gap: 1.5rem; margin: 0.5rem 0 1rem }

.letter {
  flex: 1 1 20rem;
  max-width: 36rem;
  padding: 1.5rem 1.6rem;
  border-radius: 3px;
  background: repeating-linear-gradient(#0000 0 5px, #8a6a2e0d 5px 7px), var(--papyrus);
  box-shadow: inset 0 0 2.5rem #a9803c55, 0 0.6rem 1.5rem #000;
  color: var(--sepia);
  line-height: 1.4;
  text-align: left;
  rotate: -0.6deg;
  animation: arrive 600ms ease-out backwards;
}

.letter:nth-child(2) { rotate: 0.7deg; animation-delay: 200ms }
.letter:nth-child(3) { animation-delay: 400ms }
.letter:nth-child(4) { animation-delay: 600ms }
.to-company { --paint: var(--sepia); --clay: var(--papyrus); border-top: 0.4rem solid var(--lean) }
@keyframes arrive { from { opacity: 0; translate: 0 2rem } }

.letter p + p { margin-top: 0.6rem }
.enclosure { float: right; width: 40%; margin: -0.5rem -0.6rem 0.6rem 0.9rem; box-shadow: 0 2px 6px #3a261666; rotate: 3deg }
.signature { --size: 2.6rem; display: flex; clear: both; align-items: center; gap: 0.6rem; font-size: 1.1rem; font-style: italic }
.postscript { padding-top: 0.6rem; border-top: 1px solid #3a261633; font-size: 0.92rem }
.suspicious { color: #9c1f12 }

nav { display: flex; flex-wrap: wrap; justify-content: center; gap: 0.6rem }

@media (max-width: 46rem) {
  .laurels { flex-wrap: nowrap; gap: 0.5rem; font-size: 0.85rem }
  .laurels li { flex: 1; flex-direction: column; gap: 0 }
}
