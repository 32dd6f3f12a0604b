/* Where the table scrolls sideways, as on a phone that's on its side, the takings stay in view. */
@media (48rem < width < 80rem) {
  :global(.ledger tr > :last-child) { position: sticky; right: 0; background: var(--sheet); box-shadow: inset 1px 0 var(--rule) }
}
