.stars { display: inline-flex; gap: 0.15em; color: rgb(255 255 255 / 0.45); }
.stars span { display: flex; }
.stars :global(svg) { width: 1em; height: 1em; }
.won { color: var(--gold); }
.won :global(svg) { fill: currentColor; }
