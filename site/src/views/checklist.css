.lists { display: grid; grid-template-columns: repeat(auto-fit, minmax(14rem, 1fr)); gap: 1.5rem 2.5rem }

h3 { padding-block: 0.5rem; border-bottom: 2px solid var(--foreground); font-size: 1rem }
ol { padding: 0; list-style-position: inside }
li { margin: 0; padding-block: 0.5rem; border-bottom: 1px solid var(--border) }

/* This is a box to tick with a pen. */
li::after { content: ""; float: right; width: 1.1rem; height: 1.1rem; border: 1px solid var(--muted-foreground) }
