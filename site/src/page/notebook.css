h2 { display: flex; align-items: baseline; justify-content: space-between; gap: 10px; white-space: nowrap; }
h2 small { font: 13px/1.1 var(--font-sans); color: var(--honey); text-align: right; white-space: normal; }
.remark { min-height: 3lh; }

figure { margin: 0; }
svg { display: block; width: 100%; height: 44px; fill: currentColor; }
figcaption { display: flex; justify-content: space-between; margin: 1px 0 0; font-size: 11px; }

.young { color: var(--young); }
.pollen { color: var(--pollen); }
.honey { color: var(--honey); }

ul { display: flex; justify-content: space-between; margin: 0; padding: 0; font-size: 12px; list-style: none; }
li { margin: 0; }
.in-bloom { margin-top: -8px; }

dl { display: grid; grid-template-columns: 1fr auto; gap: 0; margin: 0; }
dl > * { margin: 0; font: inherit; color: inherit; }
dd { text-align: right; }
.honey-notes { color: var(--honey); }
.ledger > :nth-last-child(-n + 2) { border-top: 1px solid #fff4; font-weight: 600; }
