.street { flex: 1; justify-content: safe center; gap: 0; border: 0; box-shadow: none; overflow-x: auto }
.street :global([role="tab"]) { flex: none; height: auto; padding: 0.4rem 0.7rem }

.sign { width: 1.5rem; height: 1.5rem; stroke-width: 1.5 }
.sign.lit { color: var(--lamp) }
.address { display: grid; gap: 3px; line-height: 1.1 }

.honors { display: flex; align-items: center; gap: 2px; height: 6px }
.seal { display: flex; color: var(--seal) }
.rosette { width: 12px; height: 12px; fill: currentColor }

.bulbs { display: flex; gap: 4px }
.bulbs i { width: 6px; height: 6px; border-radius: 50%; background: var(--line) }
.bulbs .lit { background: var(--lamp); box-shadow: 0 0 6px var(--lamp) }

@media (width < 74rem) {
  .street { order: 1; flex-basis: 100% }
}

@media (width < 46rem) {
  .street :global([role="tab"]) { flex: 1 0 auto; flex-direction: column; gap: 1px; padding: 0 1px 0.4rem }
  .sign { width: 1.2rem; height: 1.2rem }
  .address { justify-items: center; font-size: 0.68rem }
}

@media (forced-colors: active) {
  .sign.lit { color: inherit }

  /* A bulb is a ring, which is filled in once it's earned. */
  .bulbs { gap: 2px }
  .bulbs i { width: 8px; height: 8px; border: 1px solid; background: none }
  .bulbs .lit { border-width: 4px; box-shadow: none }
}
