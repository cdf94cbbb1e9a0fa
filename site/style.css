@import "stet/look";

@palette { color: #23479a; gray: warm }

:root {
  --paper: light-dark(#f5f2ea, #121110);
  --radius: 10px;
}

html, body { background: var(--paper); font-variant-numeric: tabular-nums }

/* Each screen has its guidance on the left, and the plant on the right. */
.workspace {
  display: grid;
  grid-template-columns: minmax(21rem, 25rem) minmax(0, 1fr);
  gap: 1.25rem;
  align-items: start;
}

.panel {
  display: grid;
  grid-template-columns: minmax(0, 1fr);
  gap: 0.8rem;
  padding: 1.15rem 1.25rem;
  border: 1px solid var(--border);
  border-radius: 14px;
  background: var(--card);
  overflow-wrap: break-word;
}

.panel :is(h2, h3, p, ol, ul, dl, figure) { margin: 0 }
.panel h2 { font-size: 1.05rem }
.panel h2.headline { font-size: 1.55rem; line-height: 1.2; letter-spacing: -0.015em }

.eyebrow {
  color: var(--muted-foreground);
  font-size: 0.72rem;
  font-weight: 700;
  letter-spacing: 0.09em;
  text-transform: uppercase;
}

.figures { display: flex; justify-content: space-between; gap: 1rem; padding-block: 0.8rem; border-block: 1px solid var(--border) }
.figures dt { color: var(--muted-foreground); font-size: 0.8rem; font-weight: 400 }
.figures dd { margin: 0; font-size: 1.4rem; font-weight: 700; letter-spacing: -0.02em }

@media (max-width: 56rem) {
  .workspace { grid-template-columns: minmax(0, 1fr) }
}
