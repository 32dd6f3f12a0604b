.big-top {
  display: grid;
  grid-template: "ring poster" 1fr "company poster" auto / minmax(0, 1fr) 24rem;
  gap: 0.75rem 1.25rem;
  --around-tent: 30rem;
}

.on-tour {
  grid-template: "ring poster" 1fr "company poster" auto "company figures" auto / minmax(0, 1fr) 24rem;
  --around-tent: 35rem;
}

.ring {
  grid-area: ring;
  display: flex;
  flex-direction: column;
  scroll-margin-top: 6.5rem;
  margin: 0;
  overflow: hidden;
  border-radius: 0.75rem;
  background: var(--night);
  color: var(--paper);
}

/* On a short screen the tent is drawn smaller, and its canvas and stands run on at the sides. */
.ring :global(.tent) { flex: 1 0 auto; width: 100%; height: clamp(15rem, 100dvh - var(--around-tent), 28rem) }

.act { animation: enter 0.3s }
@keyframes enter { from { opacity: 0 } }

figcaption {
  display: flex;
  flex-wrap: wrap;
  align-items: center;
  gap: 0.25rem 1.25rem;
  min-height: 3.8rem;
  margin: 0;
  padding: 0.4rem 1rem;
  background: #130f24;
  color: inherit;
  font-size: 0.875rem;
}

/* The cast only goes under the title when there's no room beside its longest word. */
h2 { flex: 1 1 min-content; margin: 0; color: var(--gold); font-size: 1.15rem; line-height: 1.1 }
p { max-width: 32rem; margin: 0 }
ul { display: flex; flex-wrap: wrap; flex: none; max-width: 100%; gap: 0.25rem 1.25rem; margin: 0; padding: 0; list-style: none }
li { --portrait: 2.3rem; display: flex; align-items: center; gap: 0.4rem; margin: 0; line-height: 1.2 }
em { color: var(--gold) }
small { display: block; color: #c9c0dd; font-size: 0.72rem }

@media (width < 62rem) {
  .big-top { grid-template: "ring" "company" "poster" / minmax(0, 1fr) }
  .on-tour { grid-template: "ring" "figures" "company" "poster" / minmax(0, 1fr) }
  .ring :global(.tent) { height: auto; max-height: 24rem }
  figcaption { align-content: start; min-height: 5.5rem }
  h2 { flex-basis: 100%; padding-block: 0.2rem }
}
