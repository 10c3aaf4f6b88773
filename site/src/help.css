.help { width: min(38rem, 100vw - 1.5rem); max-width: none; background: #151c3c; color: var(--ink); }
header { display: flex; flex-wrap: wrap; align-items: center; justify-content: space-between; gap: 0.6rem; }
h2 { margin: 0; font: 1.9rem var(--font-heading); }
.choices { display: flex; flex-wrap: wrap; gap: 0.5rem; }
.choices button { flex: auto; }
ol { display: grid; gap: 0.6rem; margin: 0; padding-left: 1.3rem; color: var(--faint-ink); font-size: 0.95rem; }
li { margin: 0; }
.keys { margin-top: 1rem; }
strong, li::marker { color: var(--gold); }
