.figures { grid-area: figures; display: flex; align-items: center; gap: 1.25rem; padding-block: 0.45rem }
dl { display: flex; gap: 1.25rem; margin: 0 }
dl div { display: grid; align-content: space-between }
dt, p { margin: 0; color: var(--faint); font-size: 0.8rem; line-height: 1.25 }
p { flex: 1 }
dd { margin: 0; font-size: 1.3rem; font-weight: 700; font-variant-numeric: tabular-nums; line-height: 1.25 }

.offer, small { display: block }
small { color: inherit; font-size: 0.72rem; font-weight: 400 }
b { font-weight: 700; font-variant-numeric: tabular-nums; white-space: nowrap }
.gain { color: #14583e }
.loss { color: #9c1f25 }
