@import "stet/look";

@palette { color: #f2a91c; gray: warm }

:root {
  --radius: 12px;
  --font-size: 14px;
  --font-heading: "Iowan Old Style", Palatino, Georgia, serif;
  --honey: #f5a81c;
  --pollen: #ff7564;
  --young: #f0dcb8;
}

html, body { height: 100%; overflow: hidden; background: #14261c; }
main.dark { background: none; }
canvas { position: fixed; inset: 0; width: 100%; height: 100%; touch-action: none; }

.panel {
  border-radius: 14px;
  color: #fbf1dc;
  background: rgb(30 21 12 / 0.93);
  box-shadow: 0 4px 18px rgb(0 0 0 / 0.3);
  pointer-events: auto;
}

.no-gpu { position: fixed; inset: 0; width: fit-content; height: fit-content; margin: auto; padding: 1rem; }

/* The gaps between the controls let the brush through. */
.controls {
  position: fixed;
  inset: auto 8px 10px;
  display: grid;
  justify-items: center;
  gap: 6px;
  pointer-events: none;
}

.toolbar { display: flex; flex-wrap: wrap; justify-content: center; gap: 6px 10px; }
.toolbar > div { display: flex; padding: 4px; }

.toolbar > div > button {
  display: grid;
  justify-items: center;
  gap: 2px;
  min-width: 48px;
  height: auto;
  padding: 6px 7px 4px;
  border: 0;
  border-radius: 10px;
  font-size: 11px;
  color: inherit;
  background: none;
  box-shadow: none;
}

.toolbar > div > button:hover { background: rgb(255 255 255 / 0.1); }
.toolbar > div > button[aria-pressed="true"] { background: #f5a81c38; box-shadow: inset 0 0 0 1.5px var(--honey); }
.toolbar svg { width: 20px; height: 20px; }
.tool-sunflower svg { color: #ffd836; }
.tool-clover svg { color: #ffdfe8; }
.tool-poppy svg { color: #ff6450; }
.tool-cornflower svg { color: #9ba2ff; }
.tool-harvest svg { color: var(--honey); }

.zoom { position: fixed; right: 4px; bottom: 4px; width: 10rem; }

/* A disabled button dims only its sign, since the scene would show through a faded one. */
.zoom button[aria-disabled="true"] { opacity: 1; color: #a89c88; background: rgb(30 21 12); }

.prompt { display: flex; flex-wrap: wrap; align-items: center; justify-content: center; gap: 4px 10px; padding: 5px 12px; }
.prompt p { margin: 0; font-size: 13px; text-align: center; }

/* It lies along the bough, clear of the comb, except on a phone. */
.almanac {
  position: fixed;
  top: 4px;
  display: flex;
  gap: 6px 12px;
  padding: 4px 10px;
  font-size: 12px;
  line-height: 1.2;
  font-variant-numeric: tabular-nums;
  white-space: nowrap;
}

.notice { margin: 0; padding: 5px 12px; font-size: 13px; color: var(--honey); pointer-events: none; }

/* The keys are explained to someone who has reached the scene with them. */
.keys { display: none; margin: 0; padding: 5px 12px; font-size: 13px; text-align: center; pointer-events: none; }
canvas:focus-visible { outline-offset: -3px; }
canvas:focus-visible ~ .controls .keys { display: block; }

.note { display: grid; gap: 8px; font-size: 13px; line-height: 1.35; font-variant-numeric: tabular-nums; }
.note :is(h1, h2) { margin: 0; font: 500 21px/1.1 var(--font-heading); }
.note > * { margin: 0; }
aside.note { position: fixed; top: 12px; width: 262px; padding: 14px; }
aside.right { right: 12px; max-height: calc(100% - 124px); overflow-y: auto; }

/* The key is a narrow column, since the comb can reach under the panels above it. */
aside.key { inset: auto auto 10px 12px; width: auto; padding: 8px 12px 8px 8px; }
aside.key ul { display: grid; }
aside.key li { grid-template-columns: 44px auto; align-items: center; justify-content: start; gap: 6px; }

/* The button beside a caption has to stay still while the words change. */
.prompt .changing { width: min(25rem, 90vw); }

.habit { display: flex; justify-content: start; align-items: center; gap: 10px; padding: 6px 10px; border-radius: 10px; background: #fff1; }
.habit:hover { background: #f5a81c38; }
.habit svg { flex: none; width: 18px; height: 18px; }
.habit :is(svg, b) { color: var(--honey); }
aside.left { left: 12px; }
.note .remark { min-height: 3lh; }

.open-notes { display: none; position: fixed; top: 12px; left: 12px; }

@media (max-aspect-ratio: 7/5), (max-width: 1060px), (max-height: 480px) {
  aside.note { display: none; }
  .open-notes { display: inline-flex; }
  .zoom { top: 52px; bottom: auto; }
}

/* Any wider, and the toolbar would reach the key, or need a second row on a phone that's on its side. */
@media (max-width: 1120px) {
  .toolbar { gap: 4px; }
  .toolbar > div > button { min-width: 42px; padding-inline: 5px; }
}

@media (max-width: 680px) {
  .almanac { column-gap: 4px; padding-inline: 6px 2px; }
}

@media (max-width: 560px) {
  .almanac { position: static; flex-wrap: wrap; justify-content: center; }
}

@media (max-width: 370px) {
  .toolbar > div > button { min-width: 34px; padding-inline: 2px; }
}

/* A phone on its side needs its height for the meadow. */
@media (max-height: 480px) {
  .controls { bottom: 4px; gap: 3px; }
  .toolbar svg { display: none; }
  .prompt { padding-block: 1px; }
  .almanac { position: fixed; top: 50px; left: 4px; flex-direction: column; padding: 6px; }
}

/* Here the prompt is level with the calendar and the jars, so it goes beside them. */
@media (min-width: 561px) and (max-height: 330px) {
  .prompt { flex-wrap: nowrap; margin-left: 152px; }
  .prompt button { flex: none; }
  .prompt .changing { width: min(25rem, 100vw - 290px); }
}
