.limb { fill: none; stroke-linecap: round; stroke-linejoin: round }
.legs { stroke: var(--tights); stroke-width: 9 }
.arms { stroke: var(--skin); stroke-width: 7 }
.bruno .arms { stroke-width: 10 }

/* The shoes are the two ends of the legs' line. */
.shoes { stroke: var(--costume); stroke-width: 10; stroke-dasharray: 3 94 3 }

.costume { fill: var(--costume) }
.skin { fill: var(--skin) }
.hair { fill: var(--hair) }

/* Dark hair would be lost against the roof of the tent without a little light on its edge. */
:is(.odile, .suki) .hair { stroke: #b9a8d6; stroke-width: 0.7 }

.ink { fill: #1d1420 }
.trim { fill: var(--trim) }
.trim-line { fill: none; stroke: var(--trim); stroke-width: 3.5 }
.smile { fill: none; stroke: #1d1420; stroke-width: 1.4; stroke-linecap: round }

.portrait {
  flex: none;
  width: var(--portrait, 1.75rem);
  height: var(--portrait, 1.75rem);
  border-radius: 50%;
  background: color-mix(in srgb, var(--costume) 38%, white);
}
