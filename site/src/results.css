p { margin: 0; }

.results {
  --top: max(var(--below-buttons), 9vh);
  position: absolute;
  inset: var(--top) 0.75rem auto;
  display: grid;
  justify-items: center;
  gap: clamp(0.35rem, 1.6vh, 0.9rem);
  max-width: 37rem;
  max-height: calc(100% - var(--top) - 0.5rem);
  margin-inline: auto;
  padding: clamp(0.7rem, 3vh, 1.75rem);
  overflow-y: auto;
  border: 1px solid rgb(255 255 255 / 0.14);
  border-radius: 1.4rem;
  background: var(--glass);
  text-align: center;
  text-wrap: balance;
  animation: appear 0.6s;
}

.results header { display: flex; flex-wrap: wrap; justify-content: center; align-items: center; gap: 0 0.7em; font-size: clamp(1.4rem, 4vh, 2rem); }
.results footer { display: flex; flex-wrap: wrap; justify-content: center; gap: 0.6rem; }
.verdict { font-size: 1.15rem; }
.sums { color: var(--faint-ink); }
.record { color: var(--gold); }

.savings { display: flex; flex-wrap: wrap; justify-content: center; gap: 0.35rem; margin: 0; padding: 0; list-style: none; }
.savings li { margin: 0; padding: 0.1rem 0.65rem; border-radius: 1rem; background: rgb(255 255 255 / 0.1); }
.savings .sheltered { background: rgb(157 245 216 / 0.14); color: var(--mint); }
.savings .left { color: #ffb9ad; }

@media (max-height: 440px), (max-height: 700px) and (max-width: 440px), (max-width: 389px) {
  .results { gap: 0.3rem; padding: 0.5rem 0.6rem; font-size: 0.8rem; line-height: 1.25; }
  .verdict { font-size: 0.875rem; }
  .savings { gap: 0.2rem; font-size: 0.75rem; }
  .savings li { padding-inline: 0.45rem; }
  .results footer { gap: 0.4rem; }
  .results button { padding-inline: 0.65rem; }
}
