@import "stet/look";

@palette { color: #ffc857; gray: cool }

/* It's always night on this street, so that there's something to light up. */
:root {
  color-scheme: dark;
  --font-heading: "Iowan Old Style", "Palatino Linotype", Palatino, Georgia, serif;
  --radius: 10px;
  --night: #0d1226;
  --panel: #181f3a;
  --line: #323c66;
  --ink: #241c12;
  --paper: #f5ecd7;
  --lamp: #ffc857;
  --copper: #f09a5b;
  --buzz: #7df5c8;
  --candidate: #cdb4ff;
  --ruled-out: #b81e3c;
  --seal: #ff9db4;
  --clip: #ff5a4d;
}

body {
  min-height: 100dvh;
  background:
    radial-gradient(1px 1px at 23px 41px, #fffc, transparent) 0 0 / 197px 163px,
    radial-gradient(1px 1px at 131px 97px, #fff8, transparent) 0 0 / 283px 211px,
    radial-gradient(1.5px 1.5px at 251px 119px, #fffb, transparent) 0 0 / 431px 347px,
    linear-gradient(var(--night), #1c2549);
}

dialog { border: 1px solid var(--line); background: var(--panel) }

/* A line across the house has the stairs or a label, and then a cell for each end (layout.stet).
   The stairs give way until fifteen cells have a little over 24px each. */
.line {
  display: grid;
  grid-template-columns: clamp(12px, 100% - 361px, 11cqw) minmax(0, 1fr);
  align-items: center;
  padding-right: var(--wall-width);
}

.cells { display: grid; grid-auto-flow: column; grid-auto-columns: minmax(0, 1fr); justify-items: center }
