.toolbar { display: flex; flex-wrap: wrap; justify-content: center; gap: 6px 10px; }
.toolbar > div { display: flex; padding: 4px; }

.toolbar > div > button {
  display: grid;
  justify-items: center;
  gap: 2px;
  min-width: 48px;
  height: auto;
  padding: 6px 7px 4px;
  border: 0;
  border-radius: 10px;
  font-size: 11px;
  color: inherit;
  background: none;
  box-shadow: none;
}

.toolbar > div > button:hover { background: rgb(255 255 255 / 0.1); }
.toolbar > div > button[aria-pressed="true"] { background: #f5a81c38; box-shadow: inset 0 0 0 1.5px var(--honey); }
.toolbar :global(svg) { width: 20px; height: 20px; }
.tool-sunflower :global(svg) { color: #ffd836; }
.tool-clover :global(svg) { color: #ffdfe8; }
.tool-poppy :global(svg) { color: #ff6450; }
.tool-cornflower :global(svg) { color: #9ba2ff; }
.tool-harvest :global(svg) { color: var(--honey); }

/* Any wider, and the toolbar would reach the key, or need a second row on a phone that's on its side. */
@media (max-width: 1120px) {
  .toolbar { gap: 4px; }
  .toolbar > div > button { min-width: 42px; padding-inline: 5px; }
}

/* The seven tools have to fit in one row. */
@media (max-width: 370px) {
  .toolbar > div > button { min-width: 34px; padding-inline: 2px; }
}

/* A phone on its side has no height to spare for icons. */
@media (max-height: 480px) {
  .toolbar :global(svg) { display: none; }
}
