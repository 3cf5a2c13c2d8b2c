.prompt { display: flex; flex-wrap: wrap; align-items: center; justify-content: center; gap: 4px 10px; padding: 5px 12px; }
.prompt p { margin: 0; font-size: 13px; text-align: center; }

/* The button beside a caption has to stay still while the words change. */
.prompt .changing { width: min(25rem, 90vw); }

/* The keys are explained to someone who has reached the scene with them. */
.keys { display: none; margin: 0; padding: 5px 12px; font-size: 13px; text-align: center; pointer-events: none; }
:global(canvas:focus-visible) ~ :global(.controls) .keys { display: block; }

/* A phone on its side needs its height for the meadow. */
@media (max-height: 480px) {
  .prompt { padding-block: 1px; }
}

/* Here the prompt is level with the almanac, so it goes beside it, if the window is wide enough. */
@media (min-width: 561px) and (max-height: 330px) {
  .prompt {
    /* The almanac ends 155px from the left. This starts 5px past that, with the controls' 8px margin. */
    --beside-almanac: 152px;

    /* The controls' margins, the prompt's padding, its gap, and room for "Let her go". */
    --around-caption: calc(2 * 8px + 2 * 12px + 10px + 88px);

    flex-wrap: nowrap;
    margin-left: var(--beside-almanac);
  }

  .prompt button { flex: none; }
  .prompt .changing { width: min(25rem, 100vw - var(--beside-almanac) - var(--around-caption)); }
}
