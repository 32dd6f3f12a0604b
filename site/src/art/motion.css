/* A movement is paused and not removed, so that what's thrown stays in the air in a still picture. */
.slide, .rock, .spin, .rise { animation: 1s ease-in-out infinite alternate var(--play, running) }

.slide { animation-name: slide }
.steady { animation-timing-function: linear }
.one-way { animation-direction: normal }
.rock { animation-name: rock }
.spin { animation-name: spin; animation-timing-function: linear; animation-direction: normal }
.rise { animation-name: rise; animation-timing-function: cubic-bezier(0.33, 0.67, 0.67, 1) }

@keyframes slide {
  from { transform: translate(calc(-1 * var(--dx)), calc(-1 * var(--dy))) }
  to { transform: translate(var(--dx), var(--dy)) }
}

@keyframes rock {
  from { transform: rotate(calc(-1 * var(--angle))) }
  to { transform: rotate(var(--angle)) }
}

@keyframes spin { to { transform: rotate(360deg) } }
@keyframes rise { to { transform: translateY(var(--dy)) } }

@media (prefers-reduced-motion: reduce) {
  .slide, .rock, .spin, .rise { animation-play-state: paused }
}
