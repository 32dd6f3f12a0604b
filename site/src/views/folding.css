button.folding { display: flex; align-items: center; justify-content: start; gap: 0.25rem; width: 100%; min-height: 2.5rem; font-size: 0.85rem; font-weight: 600 }

/* This is the width at which the data table turns its rows into cards. The look has narrow-only and
   wide-only too, but its rules give way to any `display` of ours. */
@media (width > 48rem) {
  :global(.data-table td .narrow-only) { display: none }
}

@media (width <= 48rem) {
  :global(.data-table td .wide-only) { display: none }
  :global(.data-table tr:has(.folding)) { padding-block: 0 }
  :global(.data-table tr:has(.folding[aria-expanded="false"]) .detail) { display: none }
}
