.box-office, section { display: grid; grid-template-columns: minmax(0, 1fr); gap: 0.75rem }
section { gap: 0.5rem; padding: 0.75rem 1rem }
header { display: flex; flex-wrap: wrap; align-items: start; justify-content: space-between; gap: 0.25rem 1rem }
h2 { margin: 0; font-size: 1.15rem }
p { max-width: 58rem; margin: 0; color: var(--faint); font-size: 0.85rem }

dl { display: flex; flex-wrap: wrap; gap: 0.25rem 1.5rem; margin: 0 }
dl div { display: block }
dt { color: var(--faint); font-size: 0.72rem }
dd { margin: 0; font-weight: 700; font-variant-numeric: tabular-nums }
