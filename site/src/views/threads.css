.thread { fill: none; stroke: var(--paper); stroke-width: 2; stroke-linecap: round; opacity: 0.7 }
.thread.live { stroke: white; stroke-width: 3; stroke-dasharray: 2 10; opacity: 0; animation: current 4s linear }
.thread.pointed, .thread:has(+ .splice) { stroke: #ff7a2e; stroke-width: 5; stroke-dasharray: none; opacity: 1 }
.splice { fill: #e5382b; stroke: white; stroke-width: 3 }

/* Current runs up the wires, which then fade to leave the rooms in view. */
@keyframes current {
  from, 70% { opacity: 1 }
  to { stroke-dashoffset: -240 }
}

@media (prefers-reduced-motion) {
  .thread.live { animation: none }
}
