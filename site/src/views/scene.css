.scene { position: relative; container-type: inline-size; user-select: none }

/* The earth reaches a little past the cellar's walls, with grass on top. */
.ground {
  margin-inline: -1.8cqw;
  padding: 0 1.8cqw 1.4cqw;
  border-radius: 0 0 2cqw 2cqw;
  background: linear-gradient(#3c6a48 0.9cqw, #2e231f 0);
}
