.modes { background: var(--panel) }
.modes button { flex: 1; color: var(--faint); white-space: nowrap }
.modes button[aria-pressed="true"] { background: var(--panel-line); color: var(--cream) }
