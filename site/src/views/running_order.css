.arranging { display: grid; grid-template-columns: minmax(0, 1fr) 24rem; align-items: start; gap: 0.75rem 1.25rem }
.order { padding-block: 0.5rem }
.order :global(ul) { display: grid; gap: 0; margin: 0; padding: 0; list-style: none }

.order :global(li) {
  margin: 0;
  padding: 0 0.25rem;
  border: 0;
  border-top: 1px dotted var(--rule);
  border-radius: 0;
  box-shadow: none;
}

header { display: flex; gap: 1.6rem; padding: 0 0.25rem 0.3rem; color: var(--faint); font-size: 0.75rem }
header :first-child { flex: 1 }

.entry {
  display: grid;
  flex: 1;
  grid-template: "title tags vital share" / 12.5rem 1fr auto 3.2rem;
  align-items: center;
  gap: 0 0.5rem;
  min-height: 2.5rem;
}

b { grid-area: title; font-family: var(--font-heading); font-size: 0.95rem }
small { color: var(--faint); font-size: 0.76rem }
.tags { grid-area: tags; display: flex; flex-wrap: wrap; align-items: center; gap: 0.1rem 0.35rem }
.tag { padding: 0 0.45rem; border-radius: 1rem; background: #fbe3a4; font-size: 0.72rem; font-weight: 600 }
.favorite { background: #d5ecd9; color: #14563d }
.dull { background: #f8d7d0; color: #8f1c21 }
.vital { grid-area: vital; display: flex; flex-wrap: wrap; justify-content: end; gap: 0.1rem }
.covered { color: var(--green); font-weight: 600 }
.share { grid-area: share; font-variant-numeric: tabular-nums; text-align: end }

@media (width < 62rem) {
  .arranging { grid-template-columns: minmax(0, 1fr) }
}

@media (width < 40rem) {
  .entry { grid-template: "title vital share" "tags tags tags" / 1fr auto 3rem; padding-block: 0.3rem }
}

/* A handle keeps the page's own color in high contrast, which would be lost in a dark theme. */
@media (forced-colors: active) {
  .order :global(.sortable-handle) { color: CanvasText; outline-color: Highlight }
}
