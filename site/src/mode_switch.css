.modes { background: var(--panel) }
.modes button { flex: 1; color: var(--faint); white-space: nowrap }
.modes button[aria-pressed="true"] { background: var(--panel-line); color: var(--cream) }

@media (max-width: 52rem) {
  .modes { order: 1; width: 100% }
}

/* A phone that's held sideways has room for only two rows of header. */
@media (orientation: landscape) and (640px <= width <= 52rem) {
  .modes { order: 0; width: auto }
}
