header { display: flex; flex-wrap: wrap; justify-content: space-between; align-items: baseline; gap: 0.3rem 1rem }
header p { display: flex; gap: 1rem; color: var(--muted-foreground); font-size: 0.8rem }

.key::before { content: ""; display: inline-block; width: 1.2rem; margin: 0 0.4rem 0.2rem 0; border-top: 2px solid var(--primary-text) }
.key.dashed::before { border-top: 2px dashed #e0523f }

.charts { display: grid; grid-template-columns: repeat(auto-fit, minmax(12rem, 1fr)); gap: 1rem 1.5rem }
figcaption { margin-bottom: 0.6rem; color: var(--foreground); font-size: 0.85rem }
small { display: flex; justify-content: space-between; color: var(--muted-foreground) }

svg { display: block; width: 100%; height: 6.5rem; border-bottom: 1px solid var(--muted-foreground); overflow: visible }
polyline, line { fill: none; stroke-width: 2; stroke-linejoin: round; vector-effect: non-scaling-stroke }
polygon { fill: var(--primary-text); opacity: 0.1 }
.curve { stroke: var(--primary-text) }
.dashed { stroke: #e0523f; stroke-dasharray: 5 4 }
.cursor { stroke: var(--muted-foreground); stroke-width: 1 }
