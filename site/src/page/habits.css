.habit { display: flex; justify-content: start; align-items: center; gap: 10px; padding: 6px 10px; border-radius: 10px; background: #fff1; }
.habit:hover { background: #f5a81c38; }
.habit :global(svg) { flex: none; width: 18px; height: 18px; }
.habit :global(svg), .habit b { color: var(--honey); }
