p { margin: 0; padding: 0.5rem 1rem; background: #130f24; font-size: 0.875rem }

b {
  margin-inline-end: 0.6rem;
  color: var(--gold);
  font-size: 0.7rem;
  letter-spacing: 0.08em;
  text-transform: uppercase;
}
