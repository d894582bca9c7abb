.recipe-cheese { --puff: #f7cf6e; --crust: #cf8228; --edge: #8c4f14 }
.recipe-lemon { --puff: #fdee8b; --crust: #e9b632; --edge: #a07412 }
.recipe-raspberry { --puff: #f9a9ba; --crust: #d9506f; --edge: #8f2742 }
.recipe-blueberry { --puff: #bcaaec; --crust: #7059bd; --edge: #41307f }
.recipe-orange { --puff: #fdc283; --crust: #e5742a; --edge: #96400f }
.recipe-pistachio { --puff: #cde39a; --crust: #86a844; --edge: #4d691f }
.recipe-chocolate { --puff: #9a6444; --crust: #5c3420; --edge: #341a0d }

.dish { stroke-linecap: round; stroke-linejoin: round; stroke-width: 1 }
.ramekin { fill: #fbf8f1; stroke: #8d8372 }
.rim { fill: #fff; stroke: #8d8372 }
.flutes { fill: none; stroke: #d9d1c0; stroke-width: 1.4 }
.face { fill: none; stroke: #45362a; stroke-width: 1.5 }
.blush { fill: #f3a79b; opacity: 0.55 }
.sides { fill: var(--puff); stroke: var(--edge) }
.streak { fill: none; stroke: var(--crust); opacity: 0.35; stroke-dasharray: 9 4 3 5 }
.crust { fill: var(--crust); stroke: var(--edge) }
.glaze { fill: var(--puff); opacity: 0.45 }
.dusting { stroke: #fffaf0; stroke-width: 1.6 }
.crack { fill: none; stroke: var(--edge); stroke-width: 1.3 }

/* Even a soufflé at rest trembles a little. */
@media (prefers-reduced-motion: no-preference) {
  .puff { transform-origin: 0 -19px; animation: tremble 0.45s ease-in-out infinite alternate }
}

@keyframes tremble {
  from { transform: skewX(-0.7deg) }
  to { transform: skewX(0.7deg) }
}
