.marks { display: grid; gap: 3px; padding-block: 4px }

.trip {
  display: flex;
  justify-content: center;
  align-items: center;
  gap: 0.3em;
  margin-left: var(--wall-width);
  font-size: max(1.45cqw, 10px);
  color: #cfc8c0;
}

.trip svg { width: 1.1em; height: 1.1em }

.mark {
  width: min(100% - 3px, 1.9rem);
  border-radius: 1rem;
  color: var(--ink);
  font-size: 12px;
  font-weight: 700;
  line-height: 18px;
  text-align: center;
}

.mark.companion { box-shadow: 0 0 0 1px var(--ink), 0 0 0 3px white }
.mark.unknown { color: #bbb4b0; outline: 1px dashed #777; outline-offset: -1px; font-weight: 400 }

@media (width < 24rem) {
  .trip svg { display: none }
}
