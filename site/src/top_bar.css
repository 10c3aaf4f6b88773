header {
  position: absolute;
  inset: 0 0 auto;
  display: flex;
  flex-wrap: wrap;
  align-items: start;
  justify-content: end;
  gap: 0.35rem 0.4rem;
  padding: var(--above-buttons) clamp(0.75rem, 2.2vw, 1.75rem);
  pointer-events: none;
}

button { flex: none; pointer-events: auto; }

/* The goals have a row of their own, below the buttons however tall those are. */
.heading { display: contents; }
h1 { flex: 1; align-self: center; min-width: 0; margin: 0; font: clamp(1.15rem, 3.4vmin, 1.6rem)/1.15 var(--font-heading); }

.goals { order: 1; display: flex; gap: 0.9rem; width: 100%; margin: 0; padding: 0; list-style: none; color: var(--faint-ink); white-space: nowrap; }
.goals li { display: flex; align-items: center; gap: 0.3rem; margin: 0; pointer-events: auto; }
.goals .lost { color: #ffb9ad; }
.goals s { text-decoration-thickness: 0.12em; }
.goals .met { color: var(--gold); }
.goals .met :global(svg) { fill: currentColor; }

/* A low window has the width to put them beside the buttons. */
@media (max-height: 560px) and (orientation: landscape) {
  .heading { display: block; flex: 1; }
  h1 { line-height: 1.4rem; }
  .goals { font-size: 0.8rem; }
}

@media (orientation: landscape) {
  header:has(:global(.odometer)) :is(.heading, h1) { flex: none; align-self: start; }
}

/* The longest name would touch the buttons, and the goals the edge, in any font that's a little wide. */
@media (max-width: 350px) {
  h1 { font-size: 1rem; }
  .goals { font-size: 0.875rem; }
  button:not(.icon) { padding-inline: 0.6rem; }
}
