.farewell { display: grid; grid-template-columns: minmax(0, 1fr) 24rem; gap: 0.75rem 1.25rem }
.farewell :global(.tent) { width: 100%; border-radius: 0.75rem; background: var(--night) }

section {
  display: grid;
  align-content: space-between;
  gap: 0.5rem;
  padding: 1.1rem;
  border: 5px double var(--red);
  border-radius: 0.4rem;
  background: var(--sheet);
  text-align: center;
}

p { margin: 0; color: var(--faint); font-size: 0.9rem }
h2 { margin: 0; color: var(--red); font-size: 1.75rem; line-height: 1.1 }
ol { margin: 0; padding: 0; list-style: none }
li { display: flex; justify-content: space-between; margin: 0; padding: 0.25rem 0.5rem; font-size: 0.875rem }
.reached { border-radius: 0.3rem; background: #fbe3a4; font-weight: 700 }

@media (width < 62rem) {
  .farewell { grid-template-columns: minmax(0, 1fr) }
}
