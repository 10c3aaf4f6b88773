@import "stet/look";

@palette { color: #f5c26b; gray: cool }

:root {
  --radius: 14px;
  --font-heading: "Iowan Old Style", "Palatino Linotype", Palatino, Georgia, serif;
}

body { margin: 0; background: #141b36; }

.game { position: fixed; inset: 0; overflow: hidden; }
.game canvas { position: absolute; inset: 0; width: 100%; height: 100%; }
