.several { gap: 0.5rem; padding: 0.8rem }
.several h2 { font-size: 0.72rem }

ul { display: grid; gap: 0.5rem; padding: 0; list-style: none }
li { display: grid; grid-template-columns: minmax(0, 1fr) auto; align-items: center; gap: 0.1rem 0.4rem; margin: 0 }
li > .primary { height: auto; min-height: 2.75rem; justify-content: start; text-align: start; white-space: normal; overflow-wrap: anywhere }
li > .ghost { min-height: 2.75rem }

.taken { grid-column: 1 / -1; display: grid; grid-template-columns: 5rem minmax(0, 1fr); align-items: center; gap: 0.5rem; font-size: 0.78rem }
