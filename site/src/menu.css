.menu {
  position: absolute;
  inset: 0;
  display: grid;
  grid-template-rows: 1fr auto auto;
  justify-items: center;
  gap: clamp(0.5rem, 2vh, 1.1rem);
  padding: clamp(0.6rem, 4vh, 4rem) 0.75rem clamp(0.6rem, 2.5vh, 1.5rem);
  overflow-y: auto;
  background: linear-gradient(transparent 68%, rgb(8 12 30 / 0.4) 80%);
  text-align: center;
  text-wrap: balance;
  animation: appear 0.8s;
}

hgroup { display: block; text-shadow: 0 1px 12px rgb(8 12 30 / 0.55); }

/* The title leaves room beside it for the top bar's buttons, unless it's below them. */
h1 { width: fit-content; margin: 0 auto; font: min(max(2rem, 9vh), 12.5vw - 2.8rem, 4.6rem)/max(1.1em, 2.2rem) var(--font-heading); }
hgroup p { margin: 0.4rem 0 0; text-wrap: balance; color: var(--ink); font-size: clamp(0.9rem, 2.4vh, 1.2rem); }

.start { display: grid; justify-items: center; gap: 0.6rem; }
.advice { margin: 0; padding: 0.15rem 0.9rem; border-radius: 1rem; background: rgb(13 18 42 / 0.5); font-size: 0.95rem; }
.play { height: 3.1rem; padding-inline: 2rem; border-radius: 2rem; font-size: 1.15rem; }

.lakes { display: grid; grid-template-columns: repeat(6, 1fr); gap: 0.6rem; width: min(100%, 62rem); }

.lake {
  display: grid;
  place-content: center;
  justify-items: center;
  gap: 0.2rem;
  height: auto;
  padding: 0.65rem 0.2rem;
  border: 1px solid rgb(255 255 255 / 0.2);
  background: linear-gradient(var(--overhead), var(--low-sky));
  color: var(--ink);
  transition: translate 0.15s;
}

.lake strong { font: clamp(0.9rem, 2vw, 1.1rem) var(--font-heading); }
.lake small { color: var(--ink); }
.lake:hover { translate: 0 -2px; }
.lake[aria-pressed="true"] { border-color: var(--gold); box-shadow: 0 0 0 2px var(--gold); }

.lake-dawn { --overhead: #2b3669; --low-sky: #8d5479; }
.lake-willow { --overhead: #17508f; --low-sky: #2b7468; }
.lake-tarn { --overhead: #143b4f; --low-sky: #80552c; }
.lake-gale { --overhead: #1b2233; --low-sky: #4f5f72; }
.lake-mist { --overhead: #30504f; --low-sky: #567168; }
.lake-aurora { --overhead: #080e2b; --low-sky: #17625c; }

@media (max-width: 700px) and (orientation: landscape) {
  .lakes { gap: 0.3rem; }
  .lake strong { font-size: 0.8rem; }
  .lake small { font-size: 0.7rem; }
}

@media (max-width: 700px) and (orientation: portrait) {
  .menu { padding-top: var(--below-buttons); }
  h1 { font-size: clamp(2rem, min(9vh, 10vw), 4.6rem); }
  .lakes { grid-template-columns: repeat(3, 1fr); gap: 0.45rem; }
}

@media (max-width: 359px) {
  .lake small { font-size: 0.8rem; }
}

@media (max-height: 560px) and (orientation: landscape) {
  .start { gap: 0.25rem; }
  .play { height: 2.3rem; font-size: 1rem; }
  .lake { gap: 0; padding-block: 0.25rem; }
}
