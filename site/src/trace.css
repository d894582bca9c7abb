.trace { display: grid; gap: 0.4rem }
.chart { display: grid; grid-template-columns: 4.2rem minmax(0, 1fr) }
.labels, .plot > svg { display: block; width: 100%; height: var(--chart-height) }
svg { overflow: visible }
text { fill: currentColor; font-size: 12px; dominant-baseline: middle }

.wobble { color: var(--brass) }
.limit, .lost { color: #ff9186 }
.still, .calmed { color: #74d9a4 }
.sway { color: #8cc6ff }
.bob { color: #e9a8ec }
.time { color: var(--faint); font-size: 11px; text-anchor: end }

.second { stroke: var(--panel-line) }
.envelope { fill: #e2b45550; stroke: var(--brass); stroke-width: 1.5; vector-effect: non-scaling-stroke }
.wave { fill: none; stroke: currentColor; stroke-width: 1.6; vector-effect: non-scaling-stroke }
.level { stroke: currentColor; stroke-dasharray: 4 4; opacity: 0.8 }
.moment { stroke: var(--cream); opacity: 0.3 }
.push-moment > line { stroke: #8fb0f0; stroke-width: 1.5; stroke-dasharray: 3 2 }
.excess { stroke: #ff5d50; stroke-width: 7 }
.cursor { fill: var(--cream); stroke: var(--cream); stroke-width: 1.5 }

.plot { position: relative }
.replay { position: absolute; inset: 0; cursor: ew-resize; touch-action: pan-y pinch-zoom }
.replay input { width: 100%; height: 100%; margin: 0; opacity: 0; pointer-events: none }
.plot:has(:focus-visible) .cursor { stroke: var(--brass); stroke-width: 4 }

.account { display: flex; flex-wrap: wrap; gap: 0.25rem 0.4rem; align-items: center; min-height: 1.6rem; font-size: 0.8rem }
.account h2 { width: 3.8rem; margin: 0; font-size: 0.95rem }
.account p { margin: 0; color: var(--faint) }
.account ol { display: contents; list-style: none }
.account li { margin: 0; padding: 0.1rem 0.55rem; border: 1px solid var(--panel-line); border-radius: 1rem }
.account .push { border-color: #35589c; background: #35589c; color: #fff; font-weight: 600 }
.account .culprit { border-color: var(--cream) }
