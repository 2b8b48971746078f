.floor {
  --glow: transparent;
  --lantern: radial-gradient(ellipse 75% 130% at 8% 50%, var(--glow), transparent);
  display: flex;
  flex-direction: column;
  box-shadow: inset var(--wall-width) 0 var(--wall), inset calc(-1 * var(--wall-width)) 0 var(--wall);
}

.floor.here { --glow: #ffb84d47 }

.attic {
  padding-bottom: 0.6cqw;
  background: var(--lantern), repeating-linear-gradient(90deg, #2b2024 0 6cqw, #211a20 0 6.25cqw);
}

/* The cellar mirrors the attic, so that on both floors the wires point away from the rooms. */
.cellar {
  flex-direction: column-reverse;
  padding-top: 0.6cqw;
  border-bottom: 1cqw solid var(--wall);
  background: var(--lantern), repeating-linear-gradient(#232430 0 3cqw, #1b1c27 0 3.25cqw);
}

h3 {
  margin: 0 0 0 var(--wall-width);
  font: 600 max(1.4cqw, 7px) var(--font-sans);
  letter-spacing: 0.1em;
  text-align: center;
  text-transform: uppercase;
  color: #a8a4ad;
}

.here h3 { color: var(--lamp) }

.wire-end {
  position: relative;
  display: grid;
  place-items: center;
  width: min(100% - max(1cqw - 3px, 1px), 3.5rem, 12cqw);
  height: 2.25rem;
  min-height: 0;
  padding: 0;
  border-radius: 0.8cqw;
  background: #e6dcc6;
  box-shadow: inset 0 -3px #0003;
  color: var(--ink);
  font-size: max(2.1cqw, 12px);
  font-weight: 700;
  touch-action: manipulation;
}

.wire-end:enabled:hover { background: white }
.wire-end:disabled { background: #4b4856; color: #e0dce6; opacity: 1 }
.wire-end:enabled[aria-pressed="true"] { background: var(--lamp); box-shadow: 0 0 14px var(--lamp) }

.wire-end.candidate { border: 2px dashed var(--ink); background: var(--candidate); box-shadow: none }

.floor .cells .wire-end.clipped { background: #4a1512; color: white; box-shadow: inset 0 0 0 3px var(--clip) }
.floor .cells .wire-end.buzzing { background: var(--buzz); color: var(--ink); box-shadow: 0 0 16px var(--buzz) }
.wire-end.buzzing { animation: rattle 0.08s 4 }

/* The buzzer's leads are a red clip and a white probe, which point at the end that they're on. */
.wire-end:is(.clipped, .probed)::after {
  content: "";
  position: absolute;
  left: calc(50% - 7px);
  width: 14px;
  height: 24px;
  background: white;
  clip-path: polygon(50% 0, 85% 55%, 85% 100%, 15% 100%, 15% 55%);
  pointer-events: none;
}

.wire-end.clipped::after { background: var(--clip); clip-path: polygon(15% 0, 50% 45%, 85% 0, 100% 55%, 80% 100%, 20% 100%, 0 55%) }
.cellar .wire-end::after { top: 100% }
.attic .wire-end::after { bottom: 100%; scale: 1 -1 }

/* The check's flags sit on the edge that the wire leaves by. */
.flags { --flag-size: max(2cqw, 12px); position: absolute; z-index: 1; display: flex; pointer-events: none }
.attic .flags { top: calc(-0.55 * var(--flag-size)) }
.cellar .flags { bottom: calc(-0.55 * var(--flag-size)) }

.caption { margin-left: var(--wall-width); font-size: max(1.45cqw, 10px); text-align: center; color: #cfc8c0 }

.tag {
  width: min(100% - 3px, 1.9rem);
  background: var(--paper);
  clip-path: polygon(25% 0, 75% 0, 100% 30%, 100% 100%, 0 100%, 0 30%);
  color: #8c2f1b;
  font: italic 700 14px / 21px var(--font-heading);
  text-align: center;
}

.tag.blank { background: #ffffff14; color: #aaa }
.tag.ruled-out { background: linear-gradient(to top right, transparent 46%, var(--ink) 0 54%, transparent 0) var(--ruled-out); color: white }

/* On a phone, all of an end's cell can be pressed, and the gap between ends is only painted. */
@media (width < 28rem) {
  .wire-end { width: min(100%, 12cqw); border-inline: 1px solid #211a20 }
  h3 { justify-self: center; writing-mode: vertical-rl; rotate: 180deg; letter-spacing: 0.05em }
}

@container (width < 24rem) {
  .caption { justify-self: center; writing-mode: vertical-rl; rotate: 180deg; font-size: 9px; line-height: 1 }
}

/* A high-contrast theme drops fills and glows, so each look has the theme's colors and its own shape. */
@media (forced-colors: active) {
  .wire-end:enabled[aria-pressed="true"] { background: Highlight; color: HighlightText; box-shadow: none }
  .floor .cells .wire-end:is(.clipped, .buzzing) { forced-color-adjust: none; border: 2px solid CanvasText; outline-color: CanvasText; box-shadow: none }
  .floor .cells .wire-end.clipped { border-block-width: 7px; border-radius: 0; background: Canvas; color: CanvasText }
  .floor .cells .wire-end.buzzing { border-radius: 1.125rem; background: Mark; color: MarkText }
  .wire-end:is(.clipped, .probed)::after { background: CanvasText }
  .tag.ruled-out { forced-color-adjust: none; background: CanvasText; color: Canvas; text-decoration: line-through }
}

@keyframes rattle {
  25% { rotate: -7deg }
  75% { rotate: 7deg }
}

@media (prefers-reduced-motion) {
  .wire-end.buzzing { animation: none }
}
