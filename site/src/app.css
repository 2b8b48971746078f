.page { max-width: 88rem; margin: auto; padding: 0 1.5rem 1.5rem; background: none }

header { display: flex; flex-wrap: wrap; align-items: center; gap: 0.25rem 1.5rem; padding: 0.5rem 0 1rem }
h1 { margin: 0; font-size: 1.6rem; color: var(--paper); white-space: nowrap }
h1 i { color: var(--lamp); font-weight: 400 }

.panel { margin: 0; padding: 0 }
main { display: grid; grid-template-columns: minmax(0, 1fr) 23rem; gap: 2.25rem; align-items: start }
aside { display: grid; grid-template-columns: minmax(0, 1fr); gap: 0.9rem }

@media (width < 60rem) {
  .page { padding: 0 0.25rem; overflow-x: clip }
  header { padding-inline: 0.5rem }
  main { display: flex; flex-direction: column; align-items: stretch; gap: 1rem }
}
