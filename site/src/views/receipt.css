.receipt { width: min(27rem, 100vw - 2rem); border: 5px double var(--red); background: var(--sheet) }

header { display: block; text-align: center }
header p { margin: 0; color: var(--faint); font-size: 0.75rem; letter-spacing: 0.1em; text-transform: uppercase }
h2 { margin: 0; color: var(--red); font-size: 1.5rem }

dl { display: block; margin: 0 }
dl div { display: flex; justify-content: space-between; gap: 1rem; padding: 0.25rem 0 }
dt, dd { margin: 0; color: inherit; font: inherit; font-variant-numeric: tabular-nums }
dd { white-space: nowrap }

.refund { color: var(--red); font-size: 0.9rem }
.total { margin-top: 0.3rem; border-top: 2px dashed var(--rule); font-size: 1.2rem; font-weight: 700 }
.fame { margin: 0 0 0.75rem; color: var(--faint); text-align: center }
button { width: 100% }
