.wall { fill: #21453c }
.wainscot { fill: #19362f; stroke: #2f5a4e; stroke-width: 3 }
.bulb { fill: #fff0c2 }
.shade { fill: #cfa146 }
.night { fill: #1d2b55 }
.roofs { fill: #101733 }
.starlight { stroke: #ffe9ad; stroke-width: 3; stroke-linecap: round }
.frame { fill: none; stroke: #70482b; stroke-width: 6; stroke-linejoin: round }
.bottle-0 { fill: #7a2a35 }
.bottle-1 { fill: #56803f }
.bottle-2 { fill: #b27a2c }
.label { fill: #e9dcc0; opacity: 0.8 }

.wood { fill: #4d2d1b }
.marble { fill: #ebe3d3 }
.veins { fill: none; stroke: #b9ad98; stroke-width: 1.5; opacity: 0.35 }
.check { fill: #cf4a3f; opacity: 0.17 }
.mat { stroke: #c4554a; stroke-width: 3 }
.stitches { fill: none; stroke: #c4554a; stroke-width: 1.5; stroke-dasharray: 6 5 }

.spill text { font: italic 21px var(--font-heading); text-anchor: middle }
.butter .pool { fill: #f9e18a; stroke: #edc957; stroke-width: 3 }
.butter .speck { fill: #fff6cf }
.butter text { fill: #85630c }
.sugar .pool { fill: #fffefb; stroke: #fffefb; stroke-width: 6; stroke-dasharray: 0 9; stroke-linecap: round }
.sugar .speck { fill: #dfd8e2 }
.sugar text { fill: #756c7c }

.rails { fill: none; stroke-linecap: round }
.rail-shadow { stroke: #3a2410; stroke-width: 13; opacity: 0.2 }
.rail-edge { stroke: #87611d; stroke-width: 12 }
.rail { stroke: #d4a644; stroke-width: 8.5 }
.rail-shine { stroke: #fbe9ae; stroke-width: 2.2 }

.pot-shadow { fill: #3a2410; opacity: 0.2 }
.pot { fill: #b45f33; stroke: #7a3a1b; stroke-width: 3 }
.lid { fill: #d98451; stroke: #93491f; stroke-width: 1.5 }
.pot-shine { fill: none; stroke: #fbd0ab; stroke-width: 4; stroke-linecap: round }
.handle { fill: #e3bb5c; stroke: #7a3a1b; stroke-width: 1.5 }
