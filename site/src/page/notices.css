.notice { margin: 0; padding: 5px 12px; font-size: 13px; color: var(--honey); pointer-events: none; }
