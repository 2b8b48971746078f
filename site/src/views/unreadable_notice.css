.unreadable {
  position: sticky;
  top: 0.25rem;
  z-index: 2;
  display: flex;
  align-items: center;
  width: fit-content;
  margin: 0 auto 0.75rem;
  padding: 0.25rem 0.25rem 0.25rem 0.9rem;
  border: 1px solid var(--lamp);
  background: var(--panel);
}

p { margin: 0; color: var(--paper) }
button { flex: none }

/* A control that takes the focus is scrolled clear of the notice. */
.unreadable ~ :global(.panel button) { scroll-margin-top: 4.5rem }
