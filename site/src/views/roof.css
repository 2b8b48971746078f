svg { display: block; width: 100%; overflow: visible }
.skyline, .dormer { fill: var(--wall) }
.slope { fill: color-mix(in oklab, var(--wall) 45%, #27304f) }
.tile { fill: none; stroke: #0004; stroke-width: 1.5 }
.window { fill: var(--night); transition: fill 0.4s }
.bars { stroke: var(--wall); stroke-width: 3 }
.lit .window { fill: var(--lamp); filter: drop-shadow(0 0 12px var(--lamp)); transition-delay: 2s }

.sails { fill: #cfc5ad; stroke: #4a3a2c; stroke-width: 2 }

@media not (prefers-reduced-motion) {
  .lit .sails { rotate: 2turn; transition: rotate 12s ease-in-out }
}
