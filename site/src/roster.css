/* A press between two buttons mustn't fall through to the picture, where it would start a run. */
.roster { grid-area: roster; display: flex; justify-content: center; justify-self: center; gap: 4px; max-width: 100%; pointer-events: auto; }

/* A button's size doesn't depend on its words, so nothing moves when they change. */
button {
  display: grid;
  flex: 0 1 auto;
  grid-template-columns: 100%;
  align-content: center;
  gap: 0;
  width: 7.5rem;
  min-width: 0;
  height: max(2.125rem, 34px);
  min-height: 0;
  padding: 0;
  border: 1px solid rgb(255 255 255 / 0.3);
  border-radius: 0.5rem;
  background: rgb(13 18 42 / 0.6);
  color: var(--ink);
  font-size: 0.85rem;
  font-weight: 400;
  line-height: 1.1;
  white-space: nowrap;
}

small { display: flex; flex-wrap: wrap; justify-content: center; gap: 0 0.35em; color: inherit; font-size: 0.7rem; line-height: inherit; }
em { color: #ffb9ad; font-style: normal; }
mark { padding: 0 0.15em; border-radius: 0.25em; background: var(--ink); color: #2b2140; }

.next { border-color: var(--ink); box-shadow: 0 0 0 1px var(--ink); }
.front { background: var(--gold); color: #2b2140; }
.front em { color: #8f1d12; }
.front mark { background: #2b2140; color: var(--ink); }

/* From here down, "no gap" may need a third line. */
@media (max-width: 1100px) {
  button { height: max(2.25rem, 36px); font-size: 0.72rem; line-height: 1; }
  small { font-size: 0.625rem; }
}

@media (max-width: 559px) {
  .roster { flex-wrap: wrap; width: 100%; }
  button { width: calc(25% - 3px); }
}
