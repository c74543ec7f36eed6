@import "stet/look";

@palette { color: #ffc94d; gray: cool }

:root {
  --font-sans: ui-rounded, "Trebuchet MS", system-ui, sans-serif;
  --font-heading: Rockwell, "Roboto Slab", Georgia, "DejaVu Serif", serif;
  --radius: 12px;
  --ink: #14262e;
  --slate: #223f4a;
  --cream: #fbf3df;
  --mist: #a9c1c7;
  --gold: #ffc94d;
  --good: #5fd3a0;
  --bad: #ff8787;
}

body { margin: 0; background: var(--ink) }

.game {
  display: grid;
  grid-template: auto minmax(14rem, 1fr) auto / minmax(0, 1fr);
  height: 100dvh;
  color: var(--cream);
  background: var(--ink);
}

.game > header { display: flex; align-items: center; gap: 1rem; padding: 0.5rem 1rem }
h1 { margin: 0; font-size: 1.35rem; white-space: nowrap }

.stage { position: relative }
canvas { position: absolute; inset: 0; width: 100%; height: 100% }
