/* Each button spans from the middle of one card to the middle of the next. */
.swaps { display: grid; grid-auto-flow: column; grid-auto-columns: minmax(0, 1fr); padding-bottom: .25rem }

p { display: grid; place-items: center; margin: 0; color: var(--faded-ink); font-size: .78rem; font-weight: 700; line-height: 1.15; text-align: center }

button {
  container: swap / inline-size; display: flex; flex-wrap: wrap; place-content: center; align-items: center; gap: 0 .25em; min-height: 2rem; margin-inline: 2px; padding: 0;
  border: 1px solid #8fb3c9; border-radius: 6px; background: #e4f1f8; color: #1d4660; font-size: .72rem; font-weight: 600; line-height: 1.1; text-align: center; white-space: nowrap; cursor: pointer;
}
button:hover:enabled { background: #cde5f3 }
button:disabled { opacity: .4; cursor: default }
span { font-size: min(1em, 8.8cqi) }

/* A narrow lane has room for only one name on a line. */
@container swap (width < 6.6rem) { span { flex-basis: 100%; font-size: min(1em, 21cqi) } }

@media (width < 60rem) {
  button { min-height: 2.75rem; margin-inline: 1px }
  p { font-size: .68rem }
}
