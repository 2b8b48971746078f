.page { max-width: 88rem; margin: auto; padding: 0 1.5rem 1.5rem; background: none }

header { display: flex; flex-wrap: wrap; align-items: center; gap: 0.25rem 1.5rem; padding: 0.5rem 0 1rem }
h1 { margin: 0; font-size: 1.6rem; color: var(--paper); white-space: nowrap }
h1 i { color: var(--lamp); font-weight: 400 }

.panel { margin: 0; padding: 0 }

/* The house is narrower in a low window, so that both of its floors stay in view. */
main { display: grid; grid-template-columns: minmax(0, max(42rem, 180dvh - 39rem)) 24rem; justify-content: center; gap: 2.25rem; align-items: start }
aside { display: grid; grid-template-columns: minmax(0, 1fr); gap: 0.9rem }

@media (width < 60rem) {
  .page { padding: 0 0.25rem 1rem; overflow-x: clip }
  header { padding: 0.25rem 0.5rem 0.6rem }
  main { display: flex; flex-direction: column; align-items: stretch; gap: 0.6rem }
  aside { display: contents }

  /* The tools stay at the foot of the window, so toasts go at its top. */
  .notices { --toasts-inset: 0.5rem 0.5rem auto auto }
}
