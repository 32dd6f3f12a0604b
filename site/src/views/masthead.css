.masthead { position: sticky; top: 0; z-index: 5; background: var(--red); color: var(--sheet) }

/* The scalloped edge of an awning. */
.masthead::after {
  content: "";
  position: absolute;
  inset: 100% 0 auto;
  height: 0.6rem;
  background:
    radial-gradient(0.75rem 0.6rem at 25% 0, var(--red) 96%, transparent) 0 0 / 3rem 100%,
    radial-gradient(0.75rem 0.6rem at 75% 0, var(--gold) 96%, transparent) 0 0 / 3rem 100%;
}

.masthead > div {
  display: flex;
  flex-wrap: wrap;
  align-items: center;
  justify-content: space-between;
  gap: 0.2rem 2rem;
  max-width: 80rem;
  margin: 0 auto;
  padding: 0.45rem 1rem;
}

h1 { margin: 0 auto 0 0; font-size: clamp(1.35rem, 4vw, 1.9rem); text-shadow: 2px 2px #6d1216 }
h1 small { color: var(--gold); font-size: 0.65em; font-style: italic }
dl { display: flex; gap: 1.75rem; margin: 0 }
dl div { display: block }
dt { color: #ffe2a6; font-size: 0.68rem; letter-spacing: 0.08em; line-height: 1.3; text-transform: uppercase }
dd { margin: 0; font-size: 1.1rem; font-weight: 700; font-variant-numeric: tabular-nums; line-height: 1.2 }

.goal dd { font-weight: 400 }
.tools { display: flex }
.tools button { color: inherit }
.tools button :global(svg) { color: inherit }
.tools button:hover { background: #8f1c21 }

@media (width < 62rem) {
  .masthead > div { column-gap: 0 }
  h1 { font-size: clamp(1.1rem, 5.2vw, 1.9rem) }
  dl { order: 1; justify-content: space-between; gap: 0.5rem; width: 100% }
  dd { font-size: 0.95rem }
  .tools span { display: none }
}
