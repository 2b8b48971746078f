.rooms { align-items: stretch; background: var(--wall) }
.rooms > svg { display: block; width: 100% }
.stairs { position: relative }
.stairs svg { position: absolute; width: 100%; height: 100% }
.stairwell { fill: #151a30 }
.flight { fill: #7d6248 }

.room { color: #353e66 }
.wallpaper { fill: oklch(22% 0.04 275) }
.windows { fill: #1c2549; stroke: currentColor; stroke-width: 2.5 }
.beam { fill: #fff6cf; opacity: 0 }
.bulb { fill: #4a5380 }
.shade { fill: currentColor }
.thing { width: 24px; height: 24px; stroke-width: 1.5 }

.room.lit { color: oklch(35% 0.07 var(--hue)); transition: color 0.3s var(--delay) }
.lit :is(.wallpaper, .beam, .bulb) { transition: fill 0.3s var(--delay), opacity 0.3s var(--delay) }
.lit .wallpaper { fill: color-mix(in oklab, oklch(78% 0.14 var(--hue)) 60%, var(--lamp)) }
.lit .beam { opacity: 0.55 }
.lit .bulb { fill: white }
