.help { width: min(38rem, 100vw - 2rem); max-width: none; font-size: 0.92rem }
h2 { color: var(--red); font-size: 1.5rem; outline: none }
h3 { margin: 0.9rem 0 0.2rem; font-size: 1.05rem }
ul { margin: 0; padding-inline-start: 1.1rem }
li { margin: 0.2rem 0 }
