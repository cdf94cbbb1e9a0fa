header { display: grid; grid-template-columns: 1fr auto 1fr; align-items: center; gap: 0.6rem; padding-block: 1rem }
h1 { display: flex; align-items: center; gap: 0.6rem; margin: 0; font-size: 1.1rem }
.buttons { display: flex; justify-content: end }

.mark {
  display: grid;
  place-items: center;
  width: 2rem;
  height: 2rem;
  border-radius: 8px;
  background: #131c2b;
  color: #ffc14d;
}

ol { display: flex; justify-content: space-between; gap: 1.5rem; margin: 0; padding: 0; counter-reset: stage }
li { display: flex; align-items: center; gap: 0.35rem; margin: 0; color: var(--muted-foreground); font-size: 0.85rem }

li::before {
  content: counter(stage);
  counter-increment: stage;
  display: grid;
  place-items: center;
  width: 1.3rem;
  height: 1.3rem;
  border-radius: 50%;
  background: color-mix(in srgb, var(--foreground) 10%, transparent);
  font-size: 0.72rem;
}

li.done::before { content: "✓" }
li[aria-current="step"] { color: var(--foreground); font-weight: 700 }
li[aria-current="step"]::before { background: var(--primary); color: var(--primary-foreground) }

aside {
  margin-bottom: 1rem;
  padding: 0.5rem 0.6rem 0.5rem 2.4rem;
  border-radius: 10px;
  background:
    repeating-linear-gradient(135deg, #131c2b 0 7px, #ffc14d 0 14px) 0 0 / 1.5rem 100% no-repeat,
    light-dark(#ffe3a3, #45350f);
}

aside p { margin: 0 auto 0 0 }
aside button { background: var(--card) }

@media (max-width: 56rem) {
  header { grid-template-columns: 1fr auto }
  ol { grid-area: 2 / 1 / 3 / 3; gap: 0.3rem }
}

@media print {
  ol, .buttons { display: none }
}
