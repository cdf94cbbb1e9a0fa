.editor { width: min(38rem, 100vw - 1.5rem) }
h2 { margin: 0 }
.end { margin-inline-start: auto }

.fields { display: grid; grid-template-columns: repeat(2, minmax(0, 1fr)); gap: 0.8rem 1rem; align-items: start }
.fields :global(.whole) { grid-column: 1 / -1 }
.fields :global(select), .fields :global(label > input) { width: 100% }
