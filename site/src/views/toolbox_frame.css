.toolbox {
  display: grid;
  gap: 0.6rem;
  padding: 0.75rem;
  border: 1px solid var(--line);
  border-radius: 14px;
  background: var(--panel);
}

/* The warning's line comes out of the spacing, so the toolbox hides no more of the house for it. */
.toolbox:has(> :global(.save-warning)) { gap: 0.25rem; padding-block: 0.4rem }

/* Whatever is in the frame may have a `readout` that says what's going on, and a row of `buttons`. */
.toolbox :global(.readout) { min-height: 2lh; margin: 0 }

/* Buttons share a row's spare room, so they need little padding. With larger text, a row wraps. */
.toolbox :global(.buttons) { display: flex; flex-wrap: wrap; gap: 0.5rem }
.toolbox :global(.buttons button) { flex: 1; padding-inline: 0.5rem }
.toolbox :global(.buttons button:not(.primary)) { background: var(--line) }
.toolbox :global(button:enabled:hover) { filter: brightness(1.15) }

@media (width < 60rem) {
  .toolbox { position: sticky; bottom: 0.25rem; z-index: 1 }

  /* A control that takes the focus is scrolled clear of the toolbox. */
  :global(.scene button) { scroll-margin-bottom: 12rem }
}

@media (width < 21rem) {
  .toolbox { padding-inline: 0.4rem }
}
