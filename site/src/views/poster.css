.poster {
  grid-area: poster;
  display: flex;
  flex-direction: column;
  padding: 0.7rem;
  border: 5px double var(--red);
  border-radius: 0.4rem;
  background: var(--sheet);
}

h2 { margin: 0 0 0.4rem; color: var(--red); font-size: 1.15rem; text-align: center }
ol { display: grid; flex: 1; margin: 0; padding: 0; list-style: none }
li { display: grid; margin: 0; border-top: 1px dotted var(--rule) }

button {
  display: flex;
  align-items: center;
  gap: 0.45rem;
  min-height: 2rem;
  padding: 0 0.4rem;
  border-radius: 0.3rem;
  text-align: start;
}

button:hover { background: #f9edcf }
button[aria-current="true"] { background: #fbe3a4 }

.number { flex: none; width: 1.1rem; color: var(--faint); font-size: 0.75rem; text-align: end }
.title { flex: 1; font-family: var(--font-heading); font-size: 0.9rem; font-weight: 700; line-height: 1.05 }
.cast { display: flex }
.cast :global(.portrait) { margin-inline-start: -0.3rem; outline: 1.5px solid var(--sheet) }
.share { flex: none; width: 2.7rem; font-size: 0.85rem; font-variant-numeric: tabular-nums; text-align: end }
.canceled .title { color: var(--faint); text-decoration: line-through }
.canceled .share, .owed { color: var(--red); font-weight: 700 }

.stamp {
  padding: 0 0.25rem;
  border: 1.5px solid;
  border-radius: 0.2rem;
  color: var(--red);
  font-size: 0.65rem;
  font-weight: 700;
  text-transform: uppercase;
  rotate: -4deg;
}

.recast { margin-inline-end: 0.2rem; color: var(--green) }

dl { display: block; margin: 0; padding: 0.4rem 0.4rem 0; border-top: 2px solid var(--red); font-size: 0.9rem }
dl div { display: flex; justify-content: space-between }
dt, dd { margin: 0; color: inherit; font: inherit; font-variant-numeric: tabular-nums }

/* A phone has no room for a long title, a stamp and a large cast on one line. */
@media (width < 28rem) {
  button:has(.recast) { display: grid; grid-template-columns: auto 1fr auto auto; gap: 0.1rem 0.45rem; padding-block: 0.2rem }
  .number, .cast, .share { grid-row: 1 / 3 }
  .recast { grid-area: 2 / 2; justify-self: start; line-height: 1.2 }
}

@media (width < 22rem) {
  .poster { padding-inline: 0.2rem }
}

@media (forced-colors: active) {
  button[aria-current="true"] { background: Highlight }
  .poster [aria-current="true"] span { color: HighlightText }
}
