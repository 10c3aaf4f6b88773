header {
  position: absolute;
  inset: 0 0 auto;
  display: flex;
  flex-wrap: wrap;
  align-items: start;
  justify-content: end;
  gap: 0.35rem 0.4rem;
  padding: var(--above-buttons) clamp(0.75rem, 2.2vw, 1.75rem);
  pointer-events: none;
}

button { flex: none; pointer-events: auto; }

/* The goals have a row of their own, below the buttons however tall those are. */
.heading { display: contents; }
h1 { flex: 1; align-self: center; min-width: 0; margin: 0; font: clamp(1.15rem, 3.4vmin, 1.6rem)/1.15 var(--font-heading); }

.goals { order: 1; display: flex; gap: 0.9rem; width: 100%; margin: 0; padding: 0; list-style: none; color: var(--faint-ink); white-space: nowrap; }
.goals li { display: flex; align-items: center; gap: 0.3rem; margin: 0; pointer-events: auto; }
.goals .lost { color: #ffb9ad; }
.goals s { text-decoration-thickness: 0.12em; }
.goals .met { color: var(--gold); }
.goals .met :global(svg) { fill: currentColor; }

/* A low window has the width to put them beside the buttons. */
@media (max-height: 560px) and (orientation: landscape) {
  .heading { display: block; flex: 1; }
  h1 { line-height: 1.4rem; }
  .goals { font-size: 0.8rem; }
}

/* The longest name would touch the buttons, and the goals the edge, in any font that's a little wide. */
@media (max-width: 350px) {
  h1 { font-size: 1rem; }
  .goals { font-size: 0.875rem; }
  header > button:not(.icon) { padding-inline: 0.6rem; }
}

.odometer { display: grid; place-items: center; text-align: center; animation: appear 0.6s; }
.odometer p { margin: 0; }

/* A wide window has the count in the top bar, since the flock needs all the height that it can get.
   Skip is on the left, away from a second tap on "Set off now". */
@media (orientation: landscape) {
  .counting :is(.heading, h1) { flex: none; align-self: start; }
  .odometer { flex: 1; grid-template: "skip words" "skip count" / auto minmax(0, 18rem); justify-content: center; column-gap: 0.4rem; }
  .odometer button { grid-area: skip; align-self: start; }
  .odometer .distance { font-size: clamp(1.5rem, min(7vh, 5vw), 4rem); }
}

@media (max-height: 560px) and (orientation: landscape) {
  .odometer [role="status"] { font-size: 0.75rem; line-height: 1.15; }
}

/* A tall window has the flock near the top, and open water below. */
@media (orientation: portrait) {
  .odometer { position: fixed; inset: auto 0 2vh; gap: 0.15rem; }
}
