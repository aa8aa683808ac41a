@import "stet/look";

@palette { color: #f5c451; gray: cool }

:root {
  --font-size: 14px;
  --font-heading: "Iowan Old Style", "Palatino Linotype", Palatino, Georgia, serif;
  --spacing: 3.5px;
  --space: #05080f;
  --panel: #0b111d;
  --raised: #131c2d;
  --line: #1f2a3f;
  --sunlight: #ffd978;
  --ice: #8fdcf5;
  --hearth: #ffb070;
  --alarm: #f0506e;
}

/* Each view's own styles are beside it, in src/views. */
.game {
  display: grid;
  grid-template:
    "top top top" auto
    "guide globe panel" minmax(0, 1fr)
    "record record panel" auto
    / 17rem minmax(0, 1fr) 23rem;
  height: 100dvh;
  min-height: 38rem;
  background: var(--space);
  font-variant-numeric: tabular-nums;
}

.story { display: grid; gap: 0.5rem; margin-bottom: 0.3rem }
.story h2 { margin: 0; color: var(--sunlight); font: 400 1.45rem/1.15 var(--font-heading) }
.story p { margin: 0; font-size: 0.85rem }

.pair { display: grid; grid-template-columns: 1fr 1fr; gap: 0.5rem }

@media (width < 1000px) {
  .game {
    grid-template: "top" "globe" min(92vw, 55dvh) "guide" "panel" "record" / minmax(0, 1fr);
    height: auto;
  }
}

@media (width < 400px) {
  .pair > button { padding-inline: 0.25rem; font-size: 0.875rem }
}
