.tables :global([role="tablist"]) { gap: 0.25rem; margin: 0; padding: 0; border: 0; box-shadow: none; overflow: visible }

.tables :global([role="tab"]) {
  display: grid;
  flex: 1;
  gap: 0;
  min-width: 2.9rem;
  height: auto;
  margin: 0;
  padding: 0.2rem 0;
  border: 1px solid transparent;
  border-radius: 8px;
  background: var(--panel);
  box-shadow: none;
  color: var(--cream);
  font: 700 1.05rem / 1.1 var(--font-heading);
}

.tables :global([role="tab"]:hover) { background: var(--panel-line) }
.tables :global([aria-selected="true"]) { border-color: var(--brass); background: var(--panel-line) }
.star-row { color: #869a8e; font: 0.7rem / 1.1 var(--font-sans) }
.lit { color: var(--brass) }
