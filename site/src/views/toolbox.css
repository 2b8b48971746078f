/* With larger text, Undo goes below the tools, which stay in one row. */
.tools { display: flex; flex-wrap: wrap; gap: 0.5rem }
.tools button { gap: 0.35rem }
.undo { padding-inline: 0.5rem; background: var(--line) }

.segmented { display: flex; flex: 1; width: auto; gap: 0; background: var(--night) }
.segmented button { flex: 1; padding-inline: 0.25rem }
.segmented [aria-pressed="true"] { background: var(--paper); color: var(--ink) }

@media (forced-colors: active) {
  .segmented [aria-pressed="true"] { background: Highlight; color: HighlightText }
}
