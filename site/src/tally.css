.tally { display: flex; gap: 0.8rem; justify-content: space-around; margin: 0 0.4rem; text-align: center }
dt { color: var(--faint); font-size: 0.7rem; line-height: 1.1; white-space: nowrap }
dd { margin: 0; font: 700 1.25rem / 1.1 var(--font-heading) }

.tip-row { display: flex; gap: 0.25rem; margin: 0; padding: 0; list-style: none; text-align: center }

li {
  display: grid;
  flex: 1;
  min-width: 2.3rem;
  margin: 0;
  padding: 0.2rem 0;
  border: 1px solid transparent;
  border-radius: 8px;
  background: var(--panel);
}

li[aria-current="step"] { border-color: var(--brass); background: var(--panel-line) }
b { font: 700 1.05rem / 1.1 var(--font-heading) }
.euros { color: var(--brass); font-size: 0.75rem; line-height: 1.03 }
