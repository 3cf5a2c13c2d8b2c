aside.note { position: fixed; top: 12px; width: 262px; padding: 14px; }
aside.left { left: 12px; }
aside.right { right: 12px; max-height: calc(100% - 124px); overflow-y: auto; }

/* The key is a narrow column, since the comb can reach under the panels above it. */
aside.key { inset: auto auto 10px 12px; width: auto; padding: 8px 12px 8px 8px; }
aside.key :global(ul) { display: grid; }
aside.key :global(li) { grid-template-columns: 44px auto; align-items: center; justify-content: start; gap: 6px; }

.open-notes { display: none; position: fixed; top: 12px; left: 12px; }

.zoom { position: fixed; right: 4px; bottom: 4px; width: 10rem; }

/* A disabled button dims only its sign, since the scene would show through a faded one. */
.zoom :global(button[aria-disabled="true"]) { opacity: 1; color: #a89c88; background: rgb(30 21 12); }

/* The window is too square to have panels beside the comb, too narrow to have the key beside the
   toolbar, or too short to have it under the habits. So they give way to a button, and the zoom's
   buttons go up opposite that one, clear of the toolbar. */
@media (max-aspect-ratio: 7/5), (max-width: 1060px), (max-height: 480px) {
  aside.note { display: none; }
  .open-notes { display: inline-flex; }
  .zoom { top: 52px; bottom: auto; }
}
