.notebook {
  padding: 0.7rem 0.75rem;
  border-left: 6px solid #b5533c;
  border-radius: 4px 12px 12px 4px;
  background: var(--paper);
  color: var(--ink);
}

h3 { margin: 0; font: italic 700 1.1rem var(--font-heading) }
h4 { grid-column: 1 / -1; margin: 0; font-size: 0.8rem; line-height: 1.2 }
p { margin: 0.25rem 0 0; color: #5e5240 }

.entry {
  display: grid;
  grid-template-columns: 3.2rem 1fr;
  gap: 4px;
  align-items: baseline;
  margin-top: 0.4rem;
  padding-top: 0.4rem;
  border-top: 1px solid #d5c7a5;
}

.verb { font-size: 0.72rem; color: #5e5240 }
ul { display: flex; flex-wrap: wrap; gap: 3px 5px; margin: 0; padding: 0; list-style: none }
li { margin: 0; padding: 0 4px; border-radius: 6px; font-size: 0.75rem; font-weight: 700; line-height: 1.3rem }
li.unheard { font-style: italic; font-weight: 400; color: #5e5240 }
sup { font-style: italic; line-height: 0; color: #6e1c0b }
.name.pointed { border-radius: 2px; background: white; box-shadow: 0 0 0 2px white }

@media (forced-colors: active) {
  .name.pointed { outline: 2px solid }
}
