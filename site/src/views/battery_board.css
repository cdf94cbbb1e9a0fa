.dead { justify-self: start; border: 1px solid var(--border); background: var(--card) }
dd .dead { min-height: 2.75rem; font-size: 0.9rem; letter-spacing: normal }

/* A phone on its side has one column too, and the wiring just as far down. */
@media (max-width: 56rem) {
  .narrow-only:has(.dead) { display: block }
}
