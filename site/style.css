@import "stet/look";

@palette { color: #23479a; gray: warm }

:root {
  --paper: light-dark(#f5f2ea, #121110);
  --radius: 10px;
}

html, body { background: var(--paper); font-variant-numeric: tabular-nums }

/* Each screen has its guidance on the left, and the plant on the right. */
.workspace {
  display: grid;
  grid-template-columns: 23.5rem minmax(0, 1fr);
  gap: 1.25rem;
  align-items: start;
}

.toolbar { min-height: 2.25rem }
.toolbar > :first-child { margin-inline-end: auto }
.toolbar button:not([role="tab"], .primary) { border: 1px solid var(--border); background: var(--card) }

.panel {
  display: grid;
  grid-template-columns: minmax(0, 1fr);
  gap: 0.8rem;
  padding: 1.15rem 1.25rem;
  border: 1px solid var(--border);
  border-radius: 14px;
  background: var(--card);
  overflow-wrap: break-word;
}

.panel :is(h2, h3, p, ol, ul, dl, figure) { margin: 0 }
.panel h2 { font-size: 1.05rem }
.panel h2.headline { font-size: 1.55rem; line-height: 1.2; letter-spacing: -0.015em }

.eyebrow {
  color: var(--muted-foreground);
  font-size: 0.72rem;
  font-weight: 700;
  letter-spacing: 0.09em;
  text-transform: uppercase;
}

.figures { display: flex; flex-wrap: wrap; justify-content: space-between; gap: 1rem; padding-block: 0.8rem; border-block: 1px solid var(--border) }
.figures dt { color: var(--muted-foreground); font-size: 0.8rem; font-weight: 400 }
.figures dd { margin: 0; font-size: 1.4rem; font-weight: 700; letter-spacing: -0.02em }

button.large { height: auto; min-height: 3rem; padding-block: 0.5rem; font-size: 1rem; white-space: normal; overflow-wrap: anywhere }

.panel tr:not(:hover) { --row-background: var(--card) }
.panel.empty { justify-items: center; padding-block: 5rem }
.panel progress { width: 100% }

/* This is the one thing to do now. */
.panel.now { border-color: var(--primary); box-shadow: 0 0 0 1px var(--primary), 0 10px 24px -14px var(--primary) }

.steps { padding: 0; list-style: none }
.steps li { display: flex; align-items: center; gap: 0.7rem; margin: 0; padding-block: 0.55rem; border-top: 1px solid var(--border) }
.steps li > div { display: grid; flex: 1; min-width: 0; overflow-wrap: anywhere }
.steps .when { flex: 0 0 3rem; color: var(--muted-foreground); font-size: 0.82rem }

@media (max-width: 56rem) {
  .workspace { grid-template-columns: minmax(0, 1fr); gap: 1rem }

  /* In one column, the state of the mains goes above the steps, where it can't be missed. */
  .guide + .stack { display: contents }
  .guide + .stack > .toolbar { order: -1 }
}

@media print {
  html, body { background: none }
  .workspace { display: block }
  .screen-only, .toolbar { display: none }
}
