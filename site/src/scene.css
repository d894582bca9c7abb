.scene { display: block; width: 100%; border-radius: 14px; user-select: none }
.plate { fill: #fff; stroke: #35589c; stroke-width: 3 }
.plate-shadow { fill: #3a2410; opacity: 0.25 }
