.check { padding: 0.5rem 0.75rem; border: 1px solid var(--line); border-radius: 14px; background: var(--panel) }
label { display: flex; align-items: center; gap: 0.6rem; min-height: 1.75rem }
p { display: flex; gap: 0.5rem; margin: 0.2rem 0 0 }
p .flag { margin-top: calc(0.5lh - 8px) }

.flag { flex: none; box-sizing: border-box; width: var(--flag-size, 16px); height: var(--flag-size, 16px); padding: 1.5px }
.flag.settled { border-radius: 50%; background: #1f5fd6; color: white; stroke-width: 4 }
.flag.broken { border-radius: 3px; background: #b4400a; color: white; fill: white; stroke-width: 1 }
.flag.swatch { border: 2px dashed var(--ink); border-radius: 3px; background: var(--candidate) }
.flag.crossed { border-radius: 3px; background: var(--ruled-out); color: white; stroke-width: 4 }
