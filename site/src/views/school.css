.school { display: grid; grid-template-columns: repeat(auto-fill, minmax(min(22rem, 100%), 1fr)); gap: 0.75rem }
.pupil { --portrait: 2.75rem; padding-block: 0.5rem 0.25rem; border-top: 4px solid var(--costume) }

header { display: flex; align-items: center; gap: 0.6rem; margin-bottom: 0.35rem }
hgroup { display: block; flex: 1 }
h2 { margin: 0; font-size: 1.1rem; line-height: 1.2 }
p, .time { margin: 0; color: var(--faint); font-size: 0.76rem }
.time { padding: 0.1rem 0.5rem; border-radius: 1rem; background: var(--paper); white-space: nowrap }

ul { margin: 0; padding: 0; list-style: none }

li {
  display: grid;
  grid-template-columns: 4.3rem 2.9rem 1fr 3.9rem;
  align-items: center;
  gap: 0.3rem;
  min-height: 2rem;
  margin: 0;
  border-top: 1px dotted var(--rule);
  font-size: 0.875rem;
}

.known .skill { font-weight: 700 }
.level { color: #c9b488; white-space: nowrap }
.earned { color: #c7820a }
.hint { display: flex; flex-wrap: wrap; gap: 0 0.45rem; color: var(--faint); font-size: 0.72rem; line-height: 1.15 }
.covers { color: var(--green); font-weight: 700 }
.draws { color: #8a5800; font-weight: 700 }
button { min-height: 1.6rem; padding: 0; font-variant-numeric: tabular-nums }
