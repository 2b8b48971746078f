.help { width: min(38rem, 100vw - 1.5rem) }
h2 { outline: none }
ul { display: grid; gap: 0.4rem; padding-left: 1.2rem }
b { color: var(--lamp) }

@media (width > 48rem) {
  .help :global(.shortcuts) { display: grid; grid-template-columns: repeat(4, 1fr); gap: 0 1.5rem }
}
