.stage { overflow: hidden; border-radius: 14px; background: #4d2d1b }
.scene { display: block; width: 100%; cursor: crosshair; touch-action: none; user-select: none }
.prompt { flex: 1 0 15.5rem; margin: 0; font-weight: 600 }
.apron { display: flex; flex-wrap: wrap; gap: 0.3rem 1rem; align-items: center; justify-content: space-between; padding: 0 0.8rem 0.5rem }
.plate { fill: #fff; stroke: #35589c; stroke-width: 3 }
.plate-shadow { fill: #3a2410; opacity: 0.25 }
.unsaved { margin: 0; padding: 0 0.8rem 0.3rem; color: #ff9186; font-weight: 600 }
