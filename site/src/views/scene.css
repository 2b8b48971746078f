.scene { --wall-width: 1cqw; position: relative; container-type: inline-size; user-select: none }

/* The earth reaches a little past the cellar's walls, with grass on top. */
.ground {
  margin-inline: -1.8cqw;
  padding: 0 1.8cqw 1.4cqw;
  border-radius: 0 0 2cqw 2cqw;
  background: linear-gradient(#3c6a48 0.9cqw, #2e231f 0);
}

/* A lit house glows against the sky. */
.scene::before { content: ""; position: absolute; z-index: -1; inset: 8cqw 0 35%; transition: box-shadow 0.4s }
.scene.lit::before { box-shadow: 0 0 9cqw 3cqw #ffb84d66; transition-duration: 2.5s }

/* On a phone, the house takes the page's margins too. */
@media (width < 28rem) {
  .scene { --wall-width: 2px; margin-inline: -0.25rem }
}

@media not (prefers-reduced-motion) {
  .scene.blown { animation: bang 0.45s }
}

@keyframes bang {
  from { filter: brightness(2) }
  20%, 60% { translate: -6px 0 }
  40%, 80% { translate: 6px 0 }
}
