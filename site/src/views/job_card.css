.job-card { display: grid; gap: 0.5rem }
h2 { margin: 0; font: 700 1.5rem / 1.2 var(--font-heading); color: var(--paper) }
p { margin: 0; color: #c3c9e4 }

dl { display: flex; justify-content: space-between; margin: 0 }
dl div { display: flex; align-items: baseline; gap: 0.5rem }
dt { font-size: 0.72rem; letter-spacing: 0.08em; text-transform: uppercase; color: #9aa3cc }
dd { margin: 0; font-size: 1.5rem; font-weight: 700; color: var(--lamp) }
.over dd { color: #ff9182 }

@media (width < 60rem) {
  .job-card { order: -1; gap: 0.25rem; padding-inline: 0.5rem }
  h2, dd { font-size: 1.15rem }
}
