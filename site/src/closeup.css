.closeup {
  display: grid;
  grid-template-columns: minmax(0, 1fr) 5.4rem;
  gap: 0.4rem;
  align-items: center;
  background: radial-gradient(circle at 38% 45%, #47603f, var(--panel) 55%);
}

svg { width: 100%; max-height: 13rem; overflow: visible }
.saucer { fill: #f1ede4; stroke: #35589c; stroke-width: 1.5 }
.step { stroke: var(--faint); stroke-width: 0.3; opacity: 0.4 }
.step.reached { stroke: var(--brass); stroke-width: 0.6; opacity: 1 }
text { fill: var(--faint); font-size: 5.5px; text-anchor: end; dominant-baseline: middle }

dl { display: block; margin: 0; font-size: 0.8rem; font-variant-numeric: tabular-nums }
dl div { display: flex; justify-content: space-between }
dt { color: var(--faint) }
dd { margin: 0 }
dl .main { display: block; margin-bottom: 0.5rem }
.main dd { font: 700 1.7rem / 1.1 var(--font-heading) }
