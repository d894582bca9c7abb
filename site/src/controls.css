.controls { display: grid; gap: 0.45rem }
.dial { display: grid; grid-template-columns: auto 1fr auto; gap: 0.1rem 0.5rem; align-items: center }
.dial label { grid-area: 1 / 1 / 2 / 3; color: var(--faint) }
.reading { grid-area: 1 / 2 / 2 / 4; justify-self: end; font-variant-numeric: tabular-nums }
.dial input { width: 100%; min-width: 0; accent-color: var(--brass) }
.actions { display: flex; gap: 0.5rem; margin-top: 0.25rem }
.actions button { flex: 1; min-height: 2.6rem; font-size: 1rem; font-weight: 600 }
.dial input[aria-disabled="true"] { opacity: 0.45; pointer-events: none }
