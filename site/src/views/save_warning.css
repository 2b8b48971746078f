.save-warning {
  display: flex;
  justify-content: center;
  align-items: center;
  gap: 0.35rem;
  margin: 0;
  border-radius: 6px;
  background: var(--ruled-out);
  color: white;
  font-size: 0.8rem;
  font-weight: 700;
  line-height: 1.15rem;
}

@media (forced-colors: active) {
  .save-warning { outline: 1px solid; outline-offset: -1px }
}
