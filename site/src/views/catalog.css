.catalog {
  display: grid;
  grid-template-columns: repeat(auto-fill, minmax(min(17rem, 100%), 1fr));
  gap: 0.75rem;
  margin: 0;
  padding: 0;
  list-style: none;
}

/* Only the act that's being looked at moves. */
.offer { --play: paused; display: flex; flex-direction: column; gap: 0.4rem; margin: 0; padding: 0.5rem }
.offer:is(:hover, :focus-within) { --play: running }
.offer :global(.tent) { width: 100%; border-radius: 0.35rem }
.offer > :global(:last-child) { margin-top: auto }

header { display: flex; align-items: baseline; justify-content: space-between; gap: 0.5rem }
.offer h2 { margin: 0; font-size: 1rem }
.draw { color: #8a5800; font-size: 0.8rem; font-weight: 700; white-space: nowrap }

p { margin: 0; font-size: 0.78rem; line-height: 1.3 }
.needs { display: flex; flex-wrap: wrap; gap: 0.25rem }
.needs span { padding: 0.1rem 0.45rem; border-radius: 1rem; background: var(--paper) }
.lack { color: var(--red) }
.billed { padding: 0.45rem; color: var(--green); font-size: 0.9rem; font-weight: 700; text-align: center }

.outgoing { display: grid; grid-auto-flow: column; grid-template: repeat(6, auto) / 1fr 1fr; gap: 0.4rem }
.outgoing button { display: block; height: auto; padding: 0.4rem 0.6rem; text-align: start; white-space: normal }
.outgoing small { display: block; color: var(--faint) }
