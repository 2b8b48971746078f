.tinkerer {
  position: absolute;
  width: 6cqw;
  overflow: visible;
  stroke-linecap: round;
  stroke-linejoin: round;
  pointer-events: none;
  /* The easing of `left` overshoots to and fro, which follows the three flights of stairs. */
  transition: top 0.9s linear, left 0.9s linear(0, -5 25%, 6 42%, -5 58%, 6 75%, 1);
}

.in-attic { top: 10.5cqw; left: 3.6cqw }
.in-cellar { top: calc(100% - 10cqw); left: 3.1cqw }
.flame { fill: #fff1b8; filter: drop-shadow(0 0 7px var(--lamp)) }

@media (prefers-reduced-motion) {
  .tinkerer { transition: none }
}
