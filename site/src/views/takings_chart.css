.scroller { overflow-x: auto }
.drawing { display: flex; min-width: 54rem }
svg { width: 0 }
.amounts { position: sticky; left: 0; background: var(--sheet) }
line { stroke: var(--rule); stroke-dasharray: 2 3 }
text { fill: var(--faint); font-size: 12px }
.region { font-family: var(--font-heading); font-weight: 700 }

.kept { fill: var(--tour) }
.refunded { fill: #e8705f }
circle { fill: var(--costume) }
.night:hover { opacity: 0.8 }

.key { display: flex; flex-wrap: wrap; gap: 0 1rem; margin: 0; color: var(--faint); font-size: 0.76rem }
.key span::before { content: ""; display: inline-block; width: 0.7em; height: 0.7em; margin-inline-end: 0.35em }
.kept-key::before { background: var(--tour) }
.refunded-key::before { background: #e8705f }
.absent-key::before { border-radius: 50%; background: var(--costume) }

/* The colors stay, since the key goes by them, and an edge sets each off from any theme. */
@media (forced-colors: active) {
  .amounts { background: Canvas }
  line { stroke: GrayText }
  text { fill: CanvasText }
  rect, circle { stroke: CanvasText }
  .key span::before { forced-color-adjust: none; outline: 1px solid CanvasText }
}
