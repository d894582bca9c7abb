@import "stet/look";

@palette { color: #e2b455; gray: warm }

:root {
  --font-heading: "Iowan Old Style", "Palatino Linotype", Palatino, Georgia, "Liberation Serif", serif;
  --room: #10221e;
  --panel: #19332c;
  --panel-line: #31554a;
  --cream: #f6edda;
  --faint: #a9bdb1;
  --brass: #e2b455;
}

html, body { background: var(--room); color: var(--cream) }
h1, h2 { font-family: var(--font-heading) }

/* The page is no wider than lets the counter and the trace fit in the window together. */
.bistro {
  max-width: clamp(70rem, (100dvh - 132px - 10.25rem) * 1.625 + 23.5rem, 104rem);
  margin: 0 auto;
  padding: 0.6rem 1.1rem;
  background: none;
  color: inherit;
}

.bistro > header { display: flex; flex-wrap: wrap; gap: 0.5rem; align-items: center }
.bistro hgroup { display: flex; flex: 1; flex-direction: column; gap: 0; min-width: min-content }
.bistro hgroup p { margin: 0; color: var(--faint); font: italic 0.8rem / 1.1 var(--font-heading); white-space: nowrap }
.bistro h1 { margin: 0; white-space: nowrap; color: var(--brass); font-size: 1.6rem; line-height: 1; font-style: italic }
.service { --sideboard-width: 20.5rem; display: grid; grid-template-columns: minmax(0, 1fr) var(--sideboard-width); gap: 0.75rem; margin-top: 0.6rem; padding: 0 }
.floor, .sideboard { display: flex; flex-direction: column; gap: 0.75rem; min-width: 0 }
.panel { padding: 0.65rem 0.9rem; border-radius: 14px; background: var(--panel) }
.panel button:not(.primary), header > button { border-color: var(--panel-line); background: #23443b; color: var(--cream) }
.panel button:not(.primary):hover, header > button:hover { background: var(--panel-line) }
button { touch-action: manipulation }

.sheet-of-paper { width: 40rem; max-width: calc(100vw - 1rem); background: #f8f0dd; color: #3a2a1c }
.sheet-of-paper.slip { width: 24rem }
.sheet-of-paper .problem { color: #a3231a; font-weight: 600 }

/* The lettering grows and shrinks a little with the counter. */
@media (width > 52rem) {
  html { font-size: clamp(0.875rem, min(2vh, 1.25vw), 1.3rem) }
}

@media (max-width: 63rem) {
  .bistro hgroup p { display: none }
}

@media (max-width: 52rem) {
  .bistro { padding-inline: 0.5rem }
  .service { --sideboard-width: 15rem; grid-template-columns: minmax(0, 1fr) }
  .bistro > header { column-gap: 0.25rem }
  .bistro h1 { font-size: 1.35rem }
  .floor, .sideboard { display: contents }
}

/* The counter takes every swipe, so in a wide window it keeps out of the right-hand quarter. It also
   fits under two rows of header, but is never smaller than on a phone that's held upright. */
@media (orientation: landscape) and (width >= 640px) {
  .service {
    --widest-counter: clamp(344px, (100svh - 8.75rem) * 1.625, 50% + 25vw);
    grid-template-columns: minmax(0, var(--widest-counter)) minmax(var(--sideboard-width), 1fr);
  }

  .floor, .sideboard { display: flex }
}
