.board {
  --green: #58e0a5;
  --amber: #ffc14d;
  --red: #ff8577;
  --blue: #7cc0ff;
  --dead: #2c3749;
  --dim: #9aa8bd;
  --mains: var(--green);
  --power: var(--green);
  padding: 1rem 1.25rem 1.25rem;
  border: 1px solid #27334a;
  border-radius: 14px;
  background: radial-gradient(#ffffff0d 1px, transparent 1px) 0 0 / 18px 18px, #101826;
  color: #edf2f9;
  overflow-wrap: anywhere;
  print-color-adjust: exact;
}

.board.on-battery { --mains: var(--dead); --power: var(--amber) }

header { display: flex; flex-wrap: wrap; align-items: center; gap: 0.25rem 1rem; min-height: 2.5rem; padding-bottom: 0.25rem }
.mains { display: flex; flex: none; align-items: center; gap: 0.4rem; color: var(--power) }
.captions { display: grid; flex: 1 1 16rem; align-items: center; color: var(--dim); font-size: 0.8rem; text-align: end }
.captions p { grid-area: 1 / 1; max-height: 12rem; overflow-y: auto }
[data-unseen] { visibility: hidden }
[data-unseen]::before { content: attr(data-unseen) }

h3, h4, .board :global(p) { margin: 0 }
h3 { display: flex; align-items: center; gap: 0.45rem; font-size: 0.9rem }
h4 { grid-area: 1 / 2; font-size: 0.88rem; line-height: 1.25 }
ul { margin: 0; padding: 0; list-style: none }

.circuits { display: flex; flex-wrap: wrap; row-gap: 1.5rem; margin-inline: -0.5rem }

.circuit {
  flex: var(--feeds) 1 calc(var(--feeds) * 15rem);
  min-width: 0;
  padding-inline: 0.5rem;
  border-top: 3px solid var(--mains);
}

.feeds { display: grid; grid-template-columns: repeat(auto-fit, minmax(14.5rem, 1fr)); column-gap: 0.4rem; clip-path: inset(0 -1rem -1rem) }
.feed { padding-inline-start: 0.95rem }

.breaker, .battery {
  position: relative;
  margin-top: 1rem;
  padding: 0.55rem 0.8rem;
  border: 1px solid #36445b;
  border-radius: 9px;
  background: #1b2639;
}

.breaker { display: flex; align-items: center; gap: 0.6rem; min-height: 2.8rem; padding-block: 0.25rem }
.breaker h3 { margin-inline-end: auto }
.battery h3 { padding-inline-end: 1.4rem }
.battery { display: grid; gap: 0.35rem; padding-block: 0.75rem }

.breaker::before, .battery::before, .cable, .drop::after {
  content: "";
  position: absolute;
  background: var(--dead);
}

.breaker::before { bottom: 100%; left: 1.2rem; width: 3px; height: calc(1rem + 1px); background: var(--mains) }

/* A battery's cable runs up past any rows above it, and .feeds clips it where it meets the breaker. */
.battery::before {
  inset: auto 100% calc(100% - 1.5rem) auto;
  width: 0.6rem;
  height: 1000rem;
  border: solid var(--mains);
  border-width: 0 0 3px 3px;
  border-bottom-left-radius: 6px;
  background: none;
}

.gauge { min-width: 3rem; height: 0.6rem; border-radius: 3px; background: #0c121d; overflow: hidden }
.gauge div { height: 100%; background: var(--power); transition: width 0.4s }
.gauge.alarming div { background: var(--red) }
.breaker .gauge { position: absolute; inset: auto 0 0; height: 0.35rem; border-radius: 0 0 8px 8px }

/* Each machine draws the cable from the one above it, and the spur that turns in to its own card. */
.drop { position: relative; padding: 0.6rem 0 0 1.2rem }
.cable { top: 0; bottom: 0; left: 0.6rem; width: 3px; overflow: hidden }
.drop:last-child .cable { bottom: calc(50% - 0.3rem) }
.drop::after { top: calc(50% + 0.2rem); left: 0.6rem; width: 0.6rem; height: 3px }
.drop.lit::after { background: var(--power) }

.passes .cable::before {
  content: "";
  position: absolute;
  inset: -12px 0 0;
  background: linear-gradient(var(--power) 65%, color-mix(in srgb, var(--power) 35%, black) 0) 0 0 / 3px 12px;
  animation: flow 0.8s linear infinite;
}

.drop.passes:has(+ :not(.passes)) .cable { bottom: calc(50% - 0.3rem) }
.drop.passes:has(+ :not(.passes)) { background: linear-gradient(var(--dead) 0 0) 0.6rem 0 / 3px 100% no-repeat }

.machine {
  --lamp: var(--green);
  position: relative;
  display: grid;
  grid-template-columns: auto minmax(0, 1fr) auto;
  align-items: center;
  padding: 0.5rem 0.25rem 0.5rem 0.5rem;
  border: 1px solid #41526d;
  border-radius: 8px;
  background: #243249;
  transition: background 0.6s, color 0.6s, border-color 0.6s;
}

.lamp {
  display: grid;
  grid-row: 1 / 3;
  place-items: center;
  width: 1.8rem;
  height: 1.8rem;
  margin-inline-end: 0.5rem;
  border-radius: 7px;
  background: color-mix(in srgb, var(--lamp) 16%, transparent);
  color: var(--lamp);
  transition: color 0.6s, background 0.6s;
}

.machine :global(small) { grid-area: 2 / 2 }
.machine :global(.controls) { display: flex; grid-area: 1 / 3 / 3; align-items: center; gap: 0.2rem; margin-inline-start: 0.3rem }

.machine:is(.stopping, .stray) { --lamp: var(--amber) }
.machine.starting { --lamp: var(--blue) }
.machine.failed { --lamp: var(--red); background: #0c121d }
.machine:is(.stopping, .starting, .failed, .stray) { border-color: var(--lamp) }
.machine:is(.stopping, .starting) .lamp { animation: blink 1s ease-in-out infinite }
.machine.off { --lamp: #55637a; border-color: #222c3d; background: #0c121d; color: #8492a8 }

.needed { --link: var(--blue); --words: "relied on" }
.needing { --link: #dfb3ff; --words: "relies on it" }
.needed, .needing { outline: 2px solid var(--link) }

.needed::after, .needing::after {
  content: var(--words);
  position: absolute;
  top: -0.55rem;
  right: 0.5rem;
  padding-inline: 0.4rem;
  border-radius: 1rem;
  background: var(--link);
  color: #101826;
  font-size: 0.66rem;
  font-weight: 700;
}

.board :global(small) { color: var(--dim); font-size: 0.78rem }
.board :global(.corner) { position: absolute; top: 0.4rem; right: 0.4rem }
.board :global(.runtime) { font-size: 1.7rem; line-height: 1.1; letter-spacing: -0.02em }

@keyframes flow { to { transform: translateY(12px) } }
@keyframes blink { 50% { opacity: 0.35 } }

@media (prefers-reduced-motion: reduce) {
  .passes .cable::before, .machine:is(.stopping, .starting) .lamp { animation: none }
}
