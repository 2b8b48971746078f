@import "stet/look";

@palette { color: #ffc857; gray: cool }

/* It's always night on this street, so that there's something to light up. */
:root {
  color-scheme: dark;
  --font-heading: "Iowan Old Style", "Palatino Linotype", Palatino, Georgia, serif;
  --radius: 10px;
  --night: #0d1226;
  --panel: #181f3a;
  --line: #323c66;
  --ink: #241c12;
  --paper: #f5ecd7;
  --lamp: #ffc857;
  --copper: #f09a5b;
  --buzz: #7df5c8;
  --candidate: #cdb4ff;
  --ruled-out: #b81e3c;
  --seal: #ff9db4;
  --clip: #ff5a4d;
}

body {
  min-height: 100dvh;
  background:
    radial-gradient(1px 1px at 23px 41px, #fffc, transparent) 0 0 / 197px 163px,
    radial-gradient(1px 1px at 131px 97px, #fff8, transparent) 0 0 / 283px 211px,
    radial-gradient(1.5px 1.5px at 251px 119px, #fffb, transparent) 0 0 / 431px 347px,
    linear-gradient(var(--night), #1c2549);
}

dialog { border: 1px solid var(--line); background: var(--panel) }

/* A control that takes the focus is scrolled clear of the notice of an unreadable save. */
:root:has(.unreadable) .panel button { scroll-margin-top: 4.5rem }

/* A line across the house has the stairs or a label, and then a cell for each end (layout.stet).
   The stairs give way until fifteen cells have a little over 24px each. */
.line {
  display: grid;
  grid-template-columns: clamp(12px, 100% - 361px, 11cqw) minmax(0, 1fr);
  align-items: center;
  padding-right: var(--wall-width);
}

.cells { display: grid; grid-auto-flow: column; grid-auto-columns: minmax(0, 1fr); justify-items: center }

.toolbox {
  display: grid;
  gap: 0.6rem;
  padding: 0.75rem;
  border: 1px solid var(--line);
  border-radius: 14px;
  background: var(--panel);
}

/* The warning's line comes out of the spacing, so the toolbox hides no more of the house for it. */
.toolbox:has(> .save-warning) { gap: 0.25rem; padding-block: 0.4rem }

.toolbox .readout { min-height: 2lh; margin: 0 }

/* Buttons share a row's spare room, so they need little padding. With larger text, a row wraps. */
.toolbox .buttons { display: flex; gap: 0.5rem }
.toolbox .buttons button { flex: 1 }
.toolbox button { padding-inline: 0.5rem }
.toolbox .tools { display: flex; gap: 0.5rem }
.toolbox > :is(.tools, .buttons) { flex-wrap: wrap }
.toolbox .tools button { gap: 0.35rem }
.toolbox .tools > button, .toolbox .buttons:not(.segmented) button:not(.primary) { background: var(--line) }
.toolbox button:enabled:hover { filter: brightness(1.15) }
.toolbox .segmented { flex: 1; width: auto; gap: 0; background: var(--night) }
.toolbox .segmented button { padding-inline: 0.25rem }
.toolbox .segmented [aria-pressed="true"] { background: var(--paper); color: var(--ink) }

@media (width < 60rem) {
  .toolbox { position: sticky; bottom: 0.25rem; z-index: 1 }

  /* A control that takes the focus is scrolled clear of the toolbox. */
  .scene button { scroll-margin-bottom: 12rem }
}

@media (width < 21rem) {
  .toolbox { padding-inline: 0.4rem }
}

@media (forced-colors: active) {
  .toolbox .segmented [aria-pressed="true"] { background: Highlight; color: HighlightText }
}
