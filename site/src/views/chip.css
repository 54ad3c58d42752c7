.chip {
  display: inline-flex; align-items: center; justify-content: center; gap: .15em; padding: .2em .35em;
  border-radius: .4em; background: var(--act); color: var(--on-act, #fff);
  font-size: .72rem; font-weight: 700; line-height: 1.1; white-space: nowrap;
}

/* A narrow card has room for the word or the icon, but not both. Screen readers keep the word. */
@container card (4.9rem < width < 9.6rem) { .chip :global(svg) { display: none } }
@container card (width <= 4.9rem) {
  .chip { padding: .16em }
  .word { position: absolute; width: 1px; height: 1px; overflow: hidden; clip-path: inset(50%) }
}
