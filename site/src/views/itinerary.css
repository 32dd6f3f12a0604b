.itinerary {
  display: grid;
  grid-template-columns: 17.5rem minmax(0, 1fr) auto;
  align-items: center;
  gap: 0.5rem 1rem;
  margin: 0.5rem 0;
}

hgroup { display: block }
h2 { margin: 0; font-size: 1.25rem; line-height: 1.2 }
p { margin: 0; color: var(--faint); font-size: 0.82rem; line-height: 1.3 }
.taste { color: var(--green); font-weight: 600 }
.buttons { display: flex; flex-wrap: wrap; gap: 0.5rem }
.buttons button { min-height: 2.6rem; font-weight: 600 }

ol { display: grid; grid-template-columns: repeat(6, 1fr); margin: 0; padding: 0; list-style: none }

li {
  display: grid;
  grid-template-rows: 1.7rem auto 1fr;
  place-items: center;
  margin: 0;
  padding-inline: 0.15rem;
  background: repeating-linear-gradient(to right, #b89a63 0 4px, transparent 0 8px) 0 0.8rem / 100% 2px no-repeat;
  font-size: 0.75rem;
  line-height: 1.2;
  text-align: center;
}

li:first-child { background-position-x: right; background-size: 50% 2px }
li:last-child { background-size: 50% 2px }
b { font-weight: 600 }
small { align-self: start; color: var(--faint); font-size: 0.68rem }

.dot { width: var(--size); height: var(--size); border: 2px solid var(--red); border-radius: 50%; background: var(--sheet) }
.played .dot { border-color: #b89a63; background: #b89a63 }
[aria-current="step"] { color: var(--red) }
[aria-current="step"] .dot { background: var(--red); box-shadow: 0 0 0 4px var(--gold) }

@media (width < 70rem) {
  .itinerary { grid-template-columns: 1fr auto }
  ol { grid-area: 2 / 1 / auto / -1 }
}

@media (width < 36rem) {
  .itinerary { grid-template-columns: minmax(0, 1fr) }
  .buttons button { flex: 1 }

  /* A long name takes the room that a short one leaves. */
  ol { grid-template-columns: repeat(6, auto) }
  li { font-size: min(0.64rem, 3vw) }
  small { font-size: 0.6rem }
}

@media (width < 24rem) {
  .buttons button { padding-inline: 0.4rem; font-size: 0.875rem }
}

@media (forced-colors: active) {
  .dot { forced-color-adjust: none; border-color: CanvasText; background: Canvas }
  .played .dot { border-color: GrayText; background: GrayText }
  [aria-current="step"] .dot { border-color: Canvas; background: Highlight; box-shadow: 0 0 0 4px Highlight }
  [aria-current="step"] b { text-decoration: underline }
}
