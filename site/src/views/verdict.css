.verdict { text-align: center; outline: none; box-shadow: 0 0 0 1px var(--lamp), 0 0 30px #ffc85733 }
h3 { margin: 0; font: 700 1.4rem var(--font-heading); color: var(--lamp) }
p { margin: 0 }

.award { display: flex; justify-content: center; padding-top: 0.25rem }
.award svg { width: 2.25rem; height: 2.25rem; color: var(--line) }
.award .lit { color: var(--lamp); fill: #ffc85766; filter: drop-shadow(0 0 8px var(--lamp)) }

.seal { display: flex; justify-content: center; align-items: center; gap: 0.4rem; font-weight: 700; color: var(--seal) }
.rosette { width: 1.75rem; height: 1.75rem; fill: currentColor; fill-opacity: 0.35 }

@media (forced-colors: active) {
  .award svg { color: CanvasText; stroke-width: 1 }
  .award .lit { color: CanvasText; fill: CanvasText; stroke-width: 2; filter: none }
}
