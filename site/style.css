@import "stet/look";

@palette { color: #e2b455; gray: warm }

:root {
  --font-heading: "Iowan Old Style", "Palatino Linotype", Palatino, Georgia, "Liberation Serif", serif;
  --room: #10221e;
  --panel: #19332c;
  --panel-line: #31554a;
  --cream: #f6edda;
  --faint: #a9bdb1;
  --brass: #e2b455;
}

html, body { background: var(--room); color: var(--cream) }
h1, h2 { font-family: var(--font-heading) }

.bistro { margin: 0 auto; background: none; color: inherit }
.bistro > header { display: flex; flex-wrap: wrap; gap: 0.5rem; align-items: center }
.bistro hgroup { display: flex; flex: 1; flex-direction: column; gap: 0; min-width: min-content }
.bistro hgroup p { margin: 0; color: var(--faint); font: italic 0.8rem / 1.1 var(--font-heading); white-space: nowrap }
.bistro h1 { margin: 0; white-space: nowrap; color: var(--brass); font-size: 1.6rem; line-height: 1; font-style: italic }
.panel { padding: 0.65rem 0.9rem; border-radius: 14px; background: var(--panel) }
.panel button:not(.primary), header > button { border-color: var(--panel-line); background: #23443b; color: var(--cream) }
.panel button:not(.primary):hover, header > button:hover { background: var(--panel-line) }
button { touch-action: manipulation }

.sheet-of-paper { width: 40rem; max-width: calc(100vw - 1rem); background: #f8f0dd; color: #3a2a1c }
.sheet-of-paper.slip { width: 24rem }
.sheet-of-paper .problem { color: #a3231a; font-weight: 600 }

/* The layouts

   Every query on the window's size is below. A part's own sheet comes after this one, so a rule
   that overrides it is more specific, as by starting with .bistro.

   Layout     Where it applies            What it looks like
   Desk       over 52rem wide             The counter is above the trace, with the sideboard (the
                                          close-up, the controls and the ticket) beside them.
   Upright    up to 52rem wide            There's one column, and the header takes several rows.
   Wide       wider than it's tall,       It has Desk's columns, however narrow the window, and the
              from 640px wide             counter is kept small enough to be all in sight.
   Sideways   both Upright and Wide       It's Wide, with Upright's header packed into two rows.

   These have to change together:
   - 52rem is in the queries for Desk, Upright and Sideways.
   - 640px is in those for Wide and Sideways, and in src/layout.stet.
   - src/layout.stet enlarges the counter's numbers and labels where the counter is under about
     565px wide, at the usual font size. In one column, that's up to a window of 576px (36rem). In
     Wide, it's under 900px of width, which leaves that much beside the sideboard, or under 470px of
     height, by --widest-counter.
   - --picture-shape is the width over the height of picture_size, in src/rules/marks.stet.
   - --chart-height is that of the chart's viewBox, in src/trace.stet.
   - src/layout.tests tries both sides of where each layout begins. */

:root {
  --picture-shape: 1.625;
  --chart-height: 132px;
}

/* The page is no wider than lets the counter and the trace fit in the window together. */
.bistro {
  /* The header, the prompt, the list of bumps, and the gaps between them. */
  --other-rows: 10.25rem;
  /* The sideboard, the gap before it and the page's padding, rounded up. */
  --other-columns: 23.5rem;
  --picture-height: calc(100dvh - var(--chart-height) - var(--other-rows));
  max-width: clamp(70rem, var(--picture-height) * var(--picture-shape) + var(--other-columns), 104rem);
  padding: 0.6rem 1.1rem;
}

.service { --sideboard-width: 20.5rem; display: grid; grid-template-columns: minmax(0, 1fr) var(--sideboard-width); gap: 0.75rem; margin-top: 0.6rem; padding: 0 }
.floor, .sideboard { display: flex; flex-direction: column; gap: 0.75rem; min-width: 0 }

/* Desk. The lettering grows and shrinks a little with the counter. */
@media (width > 52rem) {
  html { font-size: clamp(0.875rem, min(2vh, 1.25vw), 1.3rem) }
}

/* As Desk narrows, its header stays on one row by closing up, and then by losing the subtitle. */
@media (width <= 70rem) {
  .bistro .tally { gap: 0.4rem; margin: 0 }
  .bistro .tip-row li { min-width: 1.7rem }
}

@media (width <= 63rem) {
  .bistro hgroup p { display: none }
}

/* Upright. The title and the icons are the header's first row, and the rest wraps below them. The
   column has the counter and the controls first, and then the ticket, the trace and the close-up. */
@media (width <= 52rem) {
  .bistro { padding-inline: 0.5rem }
  .bistro > header { column-gap: 0.25rem }
  .bistro h1 { font-size: 1.35rem }
  .bistro :is(.modes, .tables, .tip-row) { order: 1; width: 100% }
  .bistro .tables [role="tab"], .bistro .tip-row li { min-width: 0 }
  .bistro .tally { flex: 1; order: 1 }
  .bistro .choose { order: 1 }

  .service { grid-template-columns: minmax(0, 1fr) }
  .floor, .sideboard { display: contents }
  .bistro .trace { order: 1 }
  .bistro .closeup { order: 2 }
}

/* On a phone, the key to the marks closes up. */
@media (width <= 36rem) {
  .bistro .guide-key { column-gap: 0.4rem; padding-inline: 0.5rem; font-size: 0.72rem }
}

/* Wide. The counter takes every swipe, so it keeps out of the window's right-hand quarter. It also
   fits under two rows of header, but is never smaller than on a phone that's held upright. */
@media (orientation: landscape) and (width >= 640px) {
  .service {
    --header-rows: 8.75rem;
    /* A window of 360px, less Upright's padding. */
    --counter-on-phone: 344px;
    --widest-counter: clamp(var(--counter-on-phone), (100svh - var(--header-rows)) * var(--picture-shape), 50% + 25vw);
    grid-template-columns: minmax(0, var(--widest-counter)) minmax(var(--sideboard-width), 1fr);
  }

  .floor, .sideboard { display: flex }
}

/* In a short window, the close-up would push the controls out of sight. */
@media (height <= 34rem) {
  .bistro .closeup { order: 2 }
}

/* Sideways. The choice of game joins the title's row, and the tips leave 21rem of theirs for the
   tally and its button. The sideboard is narrow, so two buttons may not fit on a line each. */
@media (orientation: landscape) and (640px <= width <= 52rem) {
  .bistro .modes { order: 0; width: auto }
  .bistro .tip-row { width: calc(100% - 21rem) }
  .service { --sideboard-width: 15rem }
  .bistro .actions button { padding-inline: 0.4rem; line-height: 1.1; white-space: normal }
}
