/* What the whole page shares. Each panel's own look and layout is beside its view, in src/page/. */
@import "stet/look";

@palette { color: #f2a91c; gray: warm }

:root {
  --radius: 12px;
  --font-size: 14px;
  --font-heading: "Iowan Old Style", Palatino, Georgia, serif;
  --honey: #f5a81c;
  --pollen: #ff7564;
  --young: #f0dcb8;
}

html, body { height: 100%; overflow: hidden; background: #14261c; }
main.dark { background: none; }
canvas { position: fixed; inset: 0; width: 100%; height: 100%; touch-action: none; }
canvas:focus-visible { outline-offset: -3px; }

.panel {
  border-radius: 14px;
  color: #fbf1dc;
  background: rgb(30 21 12 / 0.93);
  box-shadow: 0 4px 18px rgb(0 0 0 / 0.3);
  pointer-events: auto;
}

.note { display: grid; gap: 8px; font-size: 13px; line-height: 1.35; font-variant-numeric: tabular-nums; }
.note :is(h1, h2) { margin: 0; font: 500 21px/1.1 var(--font-heading); }
.note > * { margin: 0; }

.no-gpu { position: fixed; inset: 0; width: fit-content; height: fit-content; margin: auto; padding: 1rem; }

/* The prompt and the toolbar stack up from the bottom. The gaps between them let the brush through. */
.controls {
  position: fixed;
  inset: auto 8px 10px;
  display: grid;
  justify-items: center;
  gap: 6px;
  pointer-events: none;
}

/* A phone on its side needs its height for the meadow. */
@media (max-height: 480px) {
  .controls { bottom: 4px; gap: 3px; }
}
