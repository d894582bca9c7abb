.stills { --effect: #12824e }
.calms { --effect: #2c9161 }
.keeps { --effect: #5f646b }
.stirs { --effect: #b96d06 }
.sinks { --effect: #cb2f2a }

.bead { fill: var(--effect, #74644e) }
.bead.keeps { fill: #fffaf0; stroke: var(--effect); stroke-width: 2.5 }
.bead.sinks { stroke: var(--effect); stroke-width: 3; stroke-linecap: round }
.contact { fill: var(--effect); fill-opacity: 0.12; stroke: var(--effect); stroke-width: 2 }

.disc { fill: var(--effect); stroke: #fffaf0; stroke-width: 2 }
.halo { fill: #fffaf0; stroke: var(--effect); stroke-width: 4 }
text { fill: #fff; font-size: 16px; font-weight: 700; text-anchor: middle }
.loss { fill: var(--effect); stroke: #fffaf0; stroke-width: 5; paint-order: stroke; font-size: 21px; dominant-baseline: central }
.push-mark rect { fill: #35589c; stroke: #fffaf0; stroke-width: 2 }
.behind { opacity: 0.55 }
.guide .bump, .impact .bump, .push-spot .push-mark, .loss { scale: var(--mark-scale) }
.guide .bead { scale: min(var(--mark-scale), 1.25) }

.arrow { fill: #35589c40; stroke: #35589c; stroke-width: 2; stroke-linejoin: round; cursor: grab }
.last-try circle { fill: #fffaf0b0; stroke: #35589c; stroke-width: 2; stroke-dasharray: 5 4 }
.last-try text { fill: #35589c; font-size: 15px }

.trail { stroke: #c98a2e; stroke-linecap: round; opacity: 0.38 }
.ripple { fill: none; stroke: var(--effect); stroke-width: 6; opacity: 0 }

.guide-key {
  display: flex;
  flex-wrap: wrap;
  justify-content: center;
  gap: 0.1rem 0.5rem;
  margin: 0;
  padding: 0.15rem 0.6rem;
  border-radius: 0.8rem;
  background: #ebe3d3;
  color: #3a2a1c;
  font-size: 0.8rem;
}

.guide-key span { display: flex; gap: 0.2rem; align-items: center }
.guide-key svg { width: 1rem }

@media (prefers-reduced-motion: no-preference) {
  .ripple { animation: ripple 0.5s ease-out }
}

@keyframes ripple {
  from { transform: scale(0.2); opacity: 1 }
}
