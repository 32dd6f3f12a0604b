.lesson, .repayment { display: flex; align-items: center; gap: 0.5rem }
.lesson { font-weight: 600 }
.repayment { flex-wrap: wrap; color: var(--faint); font-size: 0.8rem }
.gain { color: var(--green) }
.loss { color: var(--red) }

.track { position: relative; display: flex; width: 10rem; height: 0.7rem; background: #eadbb8 }
.earned { background: var(--tour) }
.mark { position: absolute; inset-block: -0.2rem; width: 2px; background: var(--red) }
