.company {
  grid-area: company;
  display: grid;
  grid-template-columns: repeat(6, minmax(0, 1fr));
  gap: 0.5rem;
  margin: 0;
  padding: 0;
  list-style: none;
}

li {
  --portrait: 2.6rem;
  position: relative;
  display: flex;
  flex-direction: column;
  gap: 0.2rem;
  margin: 0;
  padding: 0.5rem;
  border: 1px solid var(--rule);
  border-radius: 0.6rem;
  background: var(--sheet);
}

header { display: flex; align-items: center; gap: 0.4rem; line-height: 1.15 }
b { font-family: var(--font-heading) }
small { display: block; color: var(--faint); font-size: 0.76rem }

.choice { display: flex; flex-direction: column; gap: 0.15rem }
button { flex: 1; flex-direction: column; gap: 0; padding: 0.2rem; line-height: 1.2; white-space: normal }

/* There's room for the figures even while a button has none, so that the others stay put. */
.on-tour { min-height: 3.5rem }
.refusal { font-size: 0.7rem; line-height: 1.15; text-align: center }

.cover { color: var(--green); font-weight: 600 }
.thin { color: var(--red) }

.risk {
  padding-bottom: 0.3rem;
  background: linear-gradient(to right, #d9792b var(--percent), #eadbb8 0) bottom / 100% 0.25rem no-repeat;
}

.off { border-style: dashed; background: none }
.off :global(.portrait) { filter: grayscale(1); opacity: 0.6 }
.light-duty { border-color: var(--green) }

/* It sits on the card's edge, so that the buttons don't move when it appears. */
.duty {
  position: absolute;
  inset: -0.45rem 0.4rem auto auto;
  padding: 0 0.35rem;
  border-radius: 0.3rem;
  background: var(--green);
  color: var(--sheet);
  font-size: 0.68rem;
  font-weight: 600;
  line-height: 1.4;
}

/* Six cards don't fit across a tablet, or beside the poster in a narrow window. */
@media (width < 50rem), (62rem <= width < 75rem) {
  .company { grid-template-columns: repeat(3, minmax(0, 1fr)) }
  li { --portrait: 2.2rem }
}

/* A touch screen has larger type, which needs some of the portrait's room. */
@media (pointer: coarse) {
  li { --portrait: 2.2rem }
}

@media (width < 28rem) {
  .company { grid-template-columns: repeat(2, minmax(0, 1fr)) }
}
