.marks { display: grid; gap: 3px; padding-block: 4px }
.left-off { margin: 0; font-size: 12px; font-style: italic; text-align: center; color: #cfc8c0 }

.trip {
  display: flex;
  justify-content: center;
  align-items: center;
  gap: 0.3em;
  margin-left: var(--wall-width);
  font-size: max(1.45cqw, 10px);
  color: #cfc8c0;
}

.trip :global(svg) { width: 1.1em; height: 1.1em }

.mark {
  width: min(100% - 3px, 1.9rem);
  border-radius: 1rem;
  color: var(--ink);
  font-size: 12px;
  font-weight: 700;
  line-height: 18px;
  text-align: center;
}

.mark.companion { box-shadow: 0 0 0 1px var(--ink), 0 0 0 3px white }
.mark.unknown { color: #bbb4b0; outline: 1px dashed #777; outline-offset: -1px; font-weight: 400 }

.ties { grid-column: 2; width: 100%; overflow: visible }
.tie path { fill: none; vector-effect: non-scaling-stroke }
.stems { stroke-width: 1.5 }
.rail { stroke-width: 2 }
.dots { stroke-width: 6; stroke-linecap: round }

/* This breaks a stem that only passes behind a tie. */
.casing { stroke: #211a20; stroke-width: 4 }

@container (width < 24rem) {
  .trip :global(svg) { display: none }
}

@media (forced-colors: active) {
  .mark.companion { outline: 2px solid }
}
