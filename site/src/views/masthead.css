.masthead { display: flex; flex-wrap: wrap; align-items: center; gap: .3rem 1.5rem; padding-block: .45rem }
h1 { margin: 0; font-size: 1.6rem; white-space: nowrap }
h1 em { color: var(--red) }

nav { display: flex; flex: 1; gap: .2rem }
nav a {
  display: grid; justify-items: center; padding: .25rem .7rem; border-radius: 9px;
  color: var(--faded-ink); font-size: .85rem; font-weight: 600; line-height: 1.25; text-decoration: none; white-space: nowrap;
}
nav :global(.stars) { font-size: .7rem }
nav a:hover { background: var(--rule) }
nav a[aria-current] { background: var(--print); box-shadow: 0 0 0 1px var(--rule); color: var(--ink) }

.actions { display: flex; margin-left: auto }

@media (width < 72rem) {
  .masthead { column-gap: .6rem }
  .actions span { position: absolute; width: 1px; height: 1px; overflow: hidden; clip-path: inset(50%) }
}

@media (width < 56rem) {
  h1 { font-size: 1.3rem }

  /* A box that scrolls cuts off what's outside it, so this one has room for a focus ring. */
  nav { flex-basis: calc(100% + 8px); justify-content: space-between; gap: 0; order: 1; overflow-x: auto; margin: -4px; padding: 5px }
  nav a { padding-inline: .35rem; font-size: .75rem }
}
