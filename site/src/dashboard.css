/* The picture keeps its lane above this box. So the box has room for the longest advice from the
   start, or the picture would move whenever the words changed. */
.dashboard {
  position: absolute;
  inset: auto 0 0;
  display: grid;
  grid-template: "roster roster roster" "figures advice run" / auto minmax(0, 1fr) auto;
  align-items: center;
  gap: 0.3rem 2rem;
  padding: 0 1.75rem 1rem;
  background: linear-gradient(transparent, rgb(8 12 30 / 0.6));
  pointer-events: none;
}

[role="status"] { grid-area: advice; margin: 0; font-size: 1.1rem; line-height: 1.25; text-align: center; text-wrap: balance; }

.figures { grid-area: figures; display: flex; gap: 1.75rem; margin: 0; white-space: nowrap; }
.figures dt { color: var(--faint-ink); font-size: 0.8rem; }
.figures dd { margin: 0; font: 1.7rem/1.15 var(--font-heading); font-variant-numeric: lining-nums tabular-nums; }
.figures .low dd { color: #ff9f8f; }

.run {
  grid-area: run;
  display: grid;
  place-content: center;
  gap: 0;
  width: 15rem;
  height: 4.25rem;
  border: 0;
  border-radius: 3rem;
  background: var(--gold);
  color: #2b2140;
  box-shadow: 0 4px 0 #b98a3e;
  pointer-events: auto;
  transition: background 0.15s, translate 0.08s, box-shadow 0.08s;
}

.run strong { font-size: 1.2rem; line-height: 1.3; }
.run small { color: inherit; font-size: 0.8rem; }
.run.held { background: #fff3d6; translate: 0 4px; box-shadow: 0 0 28px #ffd98a90; }
.run.waiting { background: #4a5078; color: var(--ink); box-shadow: 0 4px 0 #2c3153; }

@media (max-width: 1100px) {
  .dashboard { grid-template: "roster roster" "advice run" minmax(2.5rem, auto) "figures run" / minmax(0, 1fr) auto; row-gap: 0.2rem; }
  [role="status"] { font-size: 1rem; }
  .figures { justify-content: space-around; text-align: center; }
  .figures dd { font-size: 1.4rem; }
}

@media (max-width: 900px) {
  .dashboard { grid-template-rows: auto minmax(3.75rem, auto) auto; }
}

@media (max-width: 900px) and (orientation: portrait), (max-width: 760px) and (min-height: 561px) {
  .dashboard { grid-template: "roster" "advice" minmax(3.75rem, auto) "figures" "run" / minmax(0, 1fr); gap: 0.6rem; padding: 0 1rem 1rem; }
  [role="status"] { align-self: end; }
  .figures { gap: 0; }
  .run { width: 100%; }
}

@media (max-width: 359px) {
  [role="status"] { font-size: 0.875rem; }
}

@media (max-height: 640px) and (orientation: portrait) {
  .dashboard { gap: 0.45rem; padding-bottom: 0.75rem; }
  .figures dd { font-size: 1.2rem; }
  .run { height: 3.25rem; }
}

@media (max-height: 560px) and (orientation: landscape) {
  .dashboard { grid-template: "roster roster roster" "figures advice run" minmax(3rem, auto) / auto minmax(0, 1fr) auto; gap: 0 1rem; padding: 0 0.75rem 0.4rem; }
  [role="status"] { font-size: 0.8rem; line-height: 1.2; }
  .figures { gap: 0.9rem; text-align: start; }
  .figures dt, .run small { font-size: 0.7rem; }
  .figures dd, .run strong { font-size: 1rem; }
  .run { width: 11.5rem; height: 2.6rem; }
}

@media (max-height: 560px) and (orientation: landscape) and (max-width: 700px) {
  .dashboard { grid-template: "roster roster" "advice run" minmax(2rem, auto) "figures run" / minmax(0, 1fr) auto; }
  .figures div { display: flex; align-items: baseline; gap: 0.3rem; }
}

@media (max-height: 560px) and (orientation: landscape) and (max-width: 639px) {
  .dashboard { grid-template-rows: auto minmax(2.9rem, auto) auto; }
}
