.big-top {
  display: grid;
  grid-template: "ring poster" auto "company poster" 1fr / minmax(0, 1fr) 24rem;
  gap: 0.75rem 1.25rem;
}

.ring {
  grid-area: ring;
  margin: 0;
  overflow: hidden;
  border-radius: 0.75rem;
  background: var(--night);
  color: var(--paper);
}

/* On a short screen the tent is drawn smaller, and its canvas and stands run on at the sides. */
.ring :global(.tent) { display: block; width: 100%; max-height: max(17rem, 100dvh - 28.5rem) }

figcaption {
  display: flex;
  align-items: center;
  gap: 0.25rem 1.25rem;
  min-height: 3.5rem;
  margin: 0;
  padding: 0.4rem 1rem;
  background: #130f24;
  color: inherit;
  font-size: 0.875rem;
}

h2 { margin: 0 auto 0 0; color: var(--gold); font-size: 1.15rem; line-height: 1.1 }
p { max-width: 32rem; margin: 0 }
ul { display: flex; flex-wrap: wrap; gap: 0.25rem 1rem; margin: 0; padding: 0; list-style: none }
li { --portrait: 2rem; display: flex; align-items: center; gap: 0.4rem; margin: 0; line-height: 1.2 }
em { color: var(--gold) }
small { display: block; color: #c9c0dd; font-size: 0.72rem }

@media (width < 62rem) {
  .big-top { grid-template: "ring" "company" "poster" / minmax(0, 1fr) }
  figcaption { flex-wrap: wrap }
}
