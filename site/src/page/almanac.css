p, span { display: grid; margin: 0; }
b { font-weight: 600; }
small { font-size: 11px; color: inherit; }

/* It lies along the bough, clear of the comb. The queries below move it on a phone. */
.almanac {
  position: fixed;
  top: 4px;
  display: flex;
  gap: 6px 12px;
  padding: 4px 10px;
  font-size: 12px;
  line-height: 1.2;
  font-variant-numeric: tabular-nums;
  white-space: nowrap;
}

.calendar, .jars { display: flex; align-items: center; gap: 6px; margin: 0; font: inherit; color: inherit; }
.calendar input { margin: 0; }

/* The switch has to stay still while the words change. */
.calendar span { min-width: 8.2em; }
.jars p { min-width: 9.4em; }

/* The thick top border is the lid. */
.jar { display: flex; align-items: end; width: 20px; height: 27px; overflow: hidden; border: 1.5px solid #fbf1dc; border-top-width: 4px; border-radius: 4px 4px 7px 7px; }
.level { width: 100%; background: var(--honey); transition: height 250ms linear; }

/* It's taller than the words beside it, without making the panel any taller. */
.give-back { height: auto; min-height: 32px; margin-block: -2px; padding: 0 8px; border: 0; border-radius: 10px; font-size: 12px; line-height: 1.1; color: #2a1a08; background: var(--honey); }

/* A finger that holds it mustn't scroll, or select its words. */
.give-back { touch-action: none; -webkit-user-select: none; user-select: none; }
.give-back:hover { background: #ffc04a; }
.give-back[aria-disabled="true"] { opacity: 1; color: #b8ac98; background: #3a3026; }

/* It lets the brush through, since the tools still work. */
.obituary { padding: 5px 12px; border: 1.5px solid var(--pollen); font-size: 13px; text-align: center; pointer-events: none; }

/* Along the bough, it has to fit between the notebook's button and the zoom's, so it closes up. */
@media (max-width: 680px) {
  .almanac { column-gap: 4px; padding-inline: 6px 2px; }
}

/* For the same reason, its button's words take two lines, unless it's in the column below. */
@media (max-width: 680px) and (min-height: 481px) {
  .give-back { width: 52px; padding: 0 4px; font-size: 11px; white-space: normal; }
}

/* It only fits between those buttons now without the picture of the jar. */
@media (min-width: 561px) and (max-width: 600px) and (min-height: 481px) {
  .jar { display: none; }
}

/* On an upright phone it won't fit there at all, so it goes above the toolbar, with a button for a finger. */
@media (max-width: 560px) {
  .almanac { position: static; flex-wrap: wrap; justify-content: center; }
  .give-back { min-height: 38px; }
}

/* On a phone on its side the bough is too thin for it, so it's a column to the left of the comb.
   prompt.css leaves room for that column. */
@media (max-height: 480px) {
  .almanac { position: fixed; top: 50px; left: 4px; flex-direction: column; padding: 6px; }
  .give-back { min-height: 38px; }
}

/* A small phone on its side has little room beside the comb. */
@media (max-height: 480px) and (max-width: 660px) {
  .jars p, .calendar span { min-width: 0; }
  .jars small { display: none; }
}
