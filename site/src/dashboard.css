.dashboard {
  position: absolute;
  inset: auto 0 0;
  display: grid;
  grid-template-columns: auto 1fr auto;
  align-items: center;
  gap: 0.6rem 2rem;
  padding: 1.6rem 1.75rem 1.1rem;
  background: linear-gradient(transparent, rgb(8 12 30 / 0.6));
  pointer-events: none;
}

[role="status"] { margin: 0; font-size: 1.1rem; text-align: center; text-wrap: balance; }

.figures { display: flex; gap: 1.75rem; margin: 0; white-space: nowrap; }
.figures dt { color: var(--faint-ink); font-size: 0.8rem; }
.figures dd { margin: 0; font: 1.7rem/1.15 var(--font-heading); font-variant-numeric: lining-nums tabular-nums; }
.figures .low dd { color: #ff9f8f; }

.run {
  display: grid;
  place-content: center;
  gap: 0;
  width: 15rem;
  height: 4.25rem;
  border: 0;
  border-radius: 3rem;
  background: var(--gold);
  color: #2b2140;
  box-shadow: 0 4px 0 #b98a3e;
  pointer-events: auto;
  transition: background 0.15s, translate 0.08s, box-shadow 0.08s;
}

.run strong { font-size: 1.2rem; line-height: 1.3; }
.run small { color: inherit; font-size: 0.8rem; }
.run.held { background: #fff3d6; translate: 0 4px; box-shadow: 0 0 28px #ffd98a90; }
.run.waiting { background: #4a5078; color: var(--ink); box-shadow: 0 4px 0 #2c3153; }

@media (max-width: 900px) and (orientation: portrait), (max-width: 760px) and (min-height: 561px) {
  .dashboard { grid-template-columns: 1fr; padding: 1rem; }
  [role="status"] { order: -1; display: grid; align-items: end; min-height: 3em; font-size: 1rem; }
  .figures { justify-content: space-around; gap: 0; text-align: center; }
  .figures dd { font-size: 1.4rem; }
  .run { width: 100%; }
}

@media (max-height: 560px) and (orientation: landscape) {
  .dashboard { gap: 1rem; padding: 0.25rem 0.75rem 0.5rem; }
  [role="status"] { font-size: 0.8rem; line-height: 1.2; }
  .figures { gap: 0.9rem; }
  .figures dt, .run small { font-size: 0.7rem; }
  .figures dd, .run strong { font-size: 1rem; }
  .run { width: 11.5rem; height: 2.6rem; }
}
