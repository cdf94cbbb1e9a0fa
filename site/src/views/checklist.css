.lists { display: grid; grid-template-columns: repeat(auto-fit, minmax(14rem, 1fr)); gap: 1.5rem 2.5rem }

h3 { padding-block: 0.5rem; border-bottom: 2px solid var(--foreground); font-size: 1rem }
.lists p { padding-top: 0.5rem }
ol { padding: 0; list-style-position: inside }
li { position: relative; margin: 0; padding: 0.5rem 1.6rem 0.5rem 0; break-inside: avoid; border-bottom: 1px solid var(--border) }
li small { display: block }

/* This is a box to tick with a pen. */
li::after { content: ""; position: absolute; top: 0.6rem; right: 0; width: 1.1rem; height: 1.1rem; border: 1px solid var(--muted-foreground) }
