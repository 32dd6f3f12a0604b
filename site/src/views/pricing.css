.pricing { display: grid; gap: 0.6rem; padding: 1rem }
header { display: flex; align-items: baseline; justify-content: space-between }
h2 { margin: 0; font-size: 1.15rem }
output { color: var(--red); font: 700 1.9rem var(--font-heading) }

svg { width: 100% }
polygon { fill: #fbe3a4; stroke: #c7820a; stroke-linejoin: round }
line { stroke: var(--red); stroke-width: 2; stroke-dasharray: 3 3 }
circle { fill: var(--red) }
text { fill: var(--faint); font-size: 11px }
input { width: 100% }

dl { display: block; margin: 0 }
dl div { display: flex; justify-content: space-between; padding: 0.3rem 0; border-top: 1px dotted var(--rule) }
dt, dd { margin: 0; color: inherit; font: inherit }
dd { font-weight: 700; font-variant-numeric: tabular-nums }
p { margin: 0; color: var(--faint); font-size: 0.8rem }

@media (forced-colors: active) {
  polygon { fill: Canvas; stroke: CanvasText }
  line { stroke: Highlight }
  circle { fill: Highlight }
  text { fill: CanvasText }
}
