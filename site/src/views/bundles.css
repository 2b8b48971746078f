.bundles { position: relative; align-self: center }
.bundles > svg { display: block; width: 100% }
.upward { scale: 1 -1 }

path { fill: none; transition: d 0.25s ease-out, stroke 0.25s }
.copper { stroke: var(--copper); stroke-width: 3; stroke-linecap: round }
.sleeve { stroke-width: 5.5 }
.sleeve.bare { stroke-dasharray: 68 100 }
.sleeve.picked { stroke: white }
.lead { stroke: white; stroke-width: 4; stroke-dasharray: 9 6 }

.knot {
  position: absolute;
  translate: -50% -50%;
  display: grid;
  place-items: center;
  width: max(3.2cqw, 20px);
  height: max(3.2cqw, 20px);
  min-height: 0;
  padding: 0;
  border: 3px solid var(--color);
  border-radius: 50%;
  background: radial-gradient(circle at 35% 30%, white, #a9b0bf 75%);
  color: var(--ink);
  font-size: max(1.6cqw, 11px);
  font-weight: 700;
  line-height: 1;
  opacity: 1;
  transition: left 0.25s ease-out, top 0.25s ease-out;
  animation: cool-down 0.9s;
}

.knot.waiting { --color: white; background: var(--lamp); box-shadow: 0 0 16px 3px #ff9a3c; animation: none }

.scissors, .knot:enabled:is(:hover, :focus-visible) .size { display: none }
.knot:enabled:is(:hover, :focus-visible) .scissors { display: block }

@media (forced-colors: active) {
  .sleeve.picked, .lead { stroke: Highlight }
  .knot, .knot.waiting { background: Canvas }
}

@keyframes cool-down {
  from { box-shadow: 0 0 26px 12px #ffb347 }
}
