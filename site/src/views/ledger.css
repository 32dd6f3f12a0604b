.folding { display: none }

/* This is the width at which the data table turns its rows into cards. */
@media (width <= 48rem) {
  .whole-row { display: none }
  .folding { display: flex; align-items: center; justify-content: start; gap: 0.25rem; width: 100%; min-height: 2.5rem; font-size: 0.85rem; font-weight: 600 }
  :global(.ledger tr:has([aria-expanded])) { padding-block: 0 }
  :global(.ledger tr:has([aria-expanded="false"]) .detail) { display: none }
}

/* Where the table scrolls sideways, as on a phone that's on its side, the takings stay in view. */
@media (48rem < width < 80rem) {
  :global(.ledger tr > :last-child) { position: sticky; right: 0; background: var(--sheet); box-shadow: inset 1px 0 var(--rule) }
}
