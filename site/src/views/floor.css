.floor {
  --glow: transparent;
  --lantern: radial-gradient(ellipse 75% 130% at 8% 50%, var(--glow), transparent);
  display: flex;
  flex-direction: column;
  box-shadow: inset 1cqw 0 var(--wall), inset -1cqw 0 var(--wall);
}

.floor.here { --glow: #ffb84d47 }

.attic {
  padding-bottom: 0.6cqw;
  background: var(--lantern), repeating-linear-gradient(90deg, #2b2024 0 6cqw, #211a20 0 6.25cqw);
}

/* The cellar mirrors the attic, so that on both floors the wires point away from the rooms. */
.cellar {
  flex-direction: column-reverse;
  padding-top: 0.6cqw;
  border-bottom: 1cqw solid var(--wall);
  background: var(--lantern), repeating-linear-gradient(#232430 0 3cqw, #1b1c27 0 3.25cqw);
}

h3 {
  margin: 0 0 0 1cqw;
  font: 600 max(1.4cqw, 7px) var(--font-sans);
  letter-spacing: 0.1em;
  text-align: center;
  text-transform: uppercase;
  color: #a8a4ad;
}

.here h3 { color: var(--lamp) }

.wire-end {
  position: relative;
  display: grid;
  place-items: center;
  width: min(100% - max(1cqw - 3px, 1px), 3.5rem);
  height: 2.25rem;
  min-height: 0;
  padding: 0;
  border-radius: 0.8cqw;
  background: #e6dcc6;
  box-shadow: inset 0 -3px #0003;
  color: var(--ink);
  font-size: max(1.9cqw, 12px);
  font-weight: 700;
  touch-action: manipulation;
}

.wire-end:enabled:hover { background: white }
.wire-end:disabled { background: #4b4856; color: #e0dce6; opacity: 1 }
.wire-end:enabled[aria-pressed="true"] { background: var(--lamp); box-shadow: 0 0 14px var(--lamp) }
