@import "stet/look";

@palette { color: #f5c26b; gray: cool }

:root {
  --radius: 14px;
  --ink: #fffdf8;
  --faint-ink: #d3d7ea;
  --gold: #ffd98a;
  --mint: #9df5d8;
  --glass: rgb(13 18 42 / 0.88);
  --font-heading: "Iowan Old Style", "Palatino Linotype", Palatino, Georgia, serif;

  /* The top bar's buttons are 2.75rem high for a finger. */
  --above-buttons: clamp(0.5rem, 2vh, 1.1rem);
  --below-buttons: calc(var(--above-buttons) + 2.9rem);
}

body { margin: 0; background: #141b36; }

.game { position: fixed; inset: 0; overflow: hidden; color: var(--ink); }
.game canvas { position: absolute; inset: 0; width: 100%; height: 100%; }
.game canvas, .goals, .run, .roster {
  touch-action: none;
  -webkit-user-select: none;
  user-select: none;
  -webkit-touch-callout: none;
  -webkit-tap-highlight-color: transparent;
}

.glass { border: 1px solid rgb(255 255 255 / 0.25); background: rgb(13 18 42 / 0.4); color: var(--ink); }
.glass:hover:enabled { background: var(--glass); }

@keyframes appear { from { opacity: 0; } }
