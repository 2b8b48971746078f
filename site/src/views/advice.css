.advice { display: grid; gap: 0.4rem; outline: none }
p { margin: 0; padding: 0.55rem 0.75rem; border-radius: 10px; background: #ffe9a8; color: var(--ink) }
button { justify-self: start; display: inline-flex; align-items: center; gap: 0.3rem }

/* The coach keeps one height, so that the tools below it don't move under the pointer. */
@media (width >= 60rem) {
  .coach { box-sizing: content-box; min-height: 3lh; align-content: center }
}
