@import "stet/look";

@palette { color: #f5c26b; gray: cool }

:root {
  --radius: 14px;
  --ink: #fffdf8;
  --faint-ink: #d3d7ea;
  --gold: #ffd98a;
  --mint: #9df5d8;
  --glass: rgb(13 18 42 / 0.88);
  --font-heading: "Iowan Old Style", "Palatino Linotype", Palatino, Georgia, serif;

  /* The top bar's buttons are 2.75rem high for a finger. */
  --above-buttons: clamp(0.5rem, 2vh, 1.1rem);
  --below-buttons: calc(var(--above-buttons) + 2.9rem);
}

/* Sizes are in rems, and the layout is chosen by the window's pixels. So the type follows the
   browser's font size past 16 pixels only while the window has the rems that its layout needs.
   Each count below says what gives way first with fewer. They were found by trial, and have a
   little to spare for wider fonts. test/font_sizes.mjs checks that nothing is cut off or covered. */
:root {
  /* The menu's rows of three lakes, and the three stars' distances. */
  --rems-across: 20;
  /* The fullest results, in their small form. */
  --rems-down: 20;
  font-size: min(1rem, max(16px, min(100vw / var(--rems-across), 100dvh / var(--rems-down))));
}

/* The fullest results at their full size, which would wrap until they had to scroll. */
@media (min-width: 360px) { :root { --rems-across: 24.5; } }

/* The menu's row of six lakes in small type, and the figures beside the run button. */
@media (min-width: 560px) { :root { --rems-across: 35; } }

/* The row of six lakes in its usual type. */
@media (min-width: 640px) { :root { --rems-across: 44; } }

/* The longest advice in two lines, beside the run button. A third would move the picture. */
@media (min-width: 901px) { :root { --rems-across: 52; } }

/* The longest advice in three lines, between the figures and the run button. */
@media (min-width: 1101px) { :root { --rems-across: 64; } }

/* The fullest results at their full size. */
@media (min-height: 441px) { :root { --rems-down: 27.5; } }

/* The top bar and the stacked dashboard take up to 24 rems, and this leaves the picture as much. */
@media (orientation: portrait) { :root { --rems-down: 47.5; } }

body { margin: 0; background: #141b36; }

.game { position: fixed; inset: 0; overflow: hidden; color: var(--ink); }
.game canvas { position: absolute; inset: 0; width: 100%; height: 100%; }
.game canvas, .goals, .run, .roster {
  touch-action: none;
  -webkit-user-select: none;
  user-select: none;
  -webkit-touch-callout: none;
  -webkit-tap-highlight-color: transparent;
}

.glass { border: 1px solid rgb(255 255 255 / 0.25); background: rgb(13 18 42 / 0.4); color: var(--ink); }
.glass:hover:enabled { background: var(--glass); }

/* The kilometers flown, both as they're counted and in the results. */
.distance {
  margin: 0;
  font: clamp(2rem, 8vh, 4rem)/1.05 var(--font-heading);
  font-variant-numeric: lining-nums tabular-nums;
}

@keyframes appear { from { opacity: 0; } }
