p, span { display: grid; margin: 0; }
b { font-weight: 600; }
small { font-size: 11px; color: inherit; }

.calendar, .jars { display: flex; align-items: center; gap: 6px; margin: 0; font: inherit; color: inherit; }
.calendar input { margin: 0; }

/* The switch has to stay still while the words change. */
.calendar span { min-width: 8.2em; }
.jars p { min-width: 9.4em; }

/* The thick top border is the lid. */
.jar { display: flex; align-items: end; width: 20px; height: 27px; overflow: hidden; border: 1.5px solid #fbf1dc; border-top-width: 4px; border-radius: 4px 4px 7px 7px; }
.level { width: 100%; background: var(--honey); transition: height 250ms linear; }

/* It lets the brush through, since the tools still work. */
.obituary { padding: 5px 12px; border: 1.5px solid var(--pollen); font-size: 13px; text-align: center; pointer-events: none; }

/* A small phone on its side has little room beside the comb. */
@media (max-height: 480px) and (max-width: 660px) {
  .jars p, .calendar span { min-width: 0; }
  .jars small { display: none; }
}
