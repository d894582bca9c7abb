@import "stet/look";

@palette { color: #e2b455; gray: warm }

:root {
  --font-heading: "Iowan Old Style", "Palatino Linotype", Palatino, Georgia, "Liberation Serif", serif;
  --room: #10221e;
  --panel: #19332c;
  --panel-line: #31554a;
  --cream: #f6edda;
  --faint: #a9bdb1;
  --brass: #e2b455;
}

body { background: var(--room); color: var(--cream) }
h1, h2 { font-family: var(--font-heading) }

.bistro { max-width: 92rem; margin: 0 auto; padding: 0.75rem 1.25rem; background: none; color: inherit }
.bistro h1 { margin: 0; color: var(--brass); font-size: 1.9rem; font-style: italic }
