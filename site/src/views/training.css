.lesson, .repayment { display: flex; align-items: center; gap: 0.5rem }
.lesson { font-weight: 600 }
.lesson small { display: block; color: var(--faint); font-weight: 400 }
.repayment { color: var(--faint); font-size: 0.8rem }
button.repayment { width: 100%; min-height: 2rem; white-space: nowrap }
button.repayment :global(svg) { margin-inline-start: auto }
.gain { color: var(--green) }
.loss { color: var(--red) }

.track { position: relative; display: flex; width: 8.25rem; height: 0.7rem; background: #eadbb8 }
.earned { background: var(--tour) }
.mark { position: absolute; inset-block: -0.2rem; width: 2px; background: var(--red) }

.tours { margin: 0.25rem 0; padding: 0; list-style: none; font-size: 0.8rem; font-variant-numeric: tabular-nums }
.tours li { margin: 0; padding-inline-start: 0.4rem; border-inline-start: 0.5rem solid var(--tour) }

.repayment.narrow-only { flex-wrap: wrap }
.narrow-only .track { flex: 0 1 10rem; width: auto }

@media (forced-colors: active) {
  .track { forced-color-adjust: none; border: 1px solid CanvasText; background: Canvas }
  .earned { outline: 1px solid CanvasText }
  .mark { background: CanvasText; outline: 1px solid Canvas }
  .tours li { forced-color-adjust: none; color: CanvasText }
}
