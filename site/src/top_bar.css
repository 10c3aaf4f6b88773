header {
  position: absolute;
  inset: 0 0 auto;
  display: flex;
  align-items: start;
  justify-content: end;
  gap: 0.4rem;
  padding: clamp(0.5rem, 2vh, 1.1rem) clamp(0.75rem, 2.2vw, 1.75rem);
  pointer-events: none;
}

button { flex: none; pointer-events: auto; }

/* The goals may run on under the buttons, which a phone has no room to put beside them. */
.heading { flex: 1; min-width: 0; white-space: nowrap; }
h1 { margin: 0; font: clamp(1.15rem, 3.4vmin, 1.6rem)/2.2rem var(--font-heading); }

.goals { display: flex; gap: 0.9rem; margin: 0.15rem 0 0; padding: 0; list-style: none; color: var(--faint-ink); }
.goals li { display: flex; align-items: center; gap: 0.3rem; margin: 0; }
.goals .lost { color: #ffb9ad; }
.goals s { text-decoration-thickness: 0.12em; }
.goals .met { color: var(--gold); }
.goals .met :global(svg) { fill: currentColor; }

@media (max-height: 560px) and (orientation: landscape) {
  h1 { line-height: 1.4rem; }
  .goals { margin: 0; font-size: 0.8rem; }
}

/* The longest name would touch the buttons, in any font that's wider than Times. */
@media (max-width: 350px) {
  h1 { font-size: 1rem; }
  button:not(.icon) { padding-inline: 0.6rem; }
}
