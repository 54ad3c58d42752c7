.chip {
  display: inline-flex; align-items: center; justify-content: center; gap: .15em; padding: .2em .35em;
  border-radius: .4em; background: var(--act); color: var(--on-act, #fff);
  font-size: .72rem; font-weight: 700; line-height: 1.1; white-space: nowrap; vertical-align: middle;
}

/* A narrow card has room for the word or the icon, but not both. Screen readers keep the word. */
@container card (7rem < width < 10.2rem) {
  .chip { padding-inline: .2em; font-size: min(.72rem, 9cqi) }
  .chip :global(svg) { display: none }
}

@container card (width <= 7rem) {
  .chip { padding: .14em; font-size: clamp(.6rem, 22cqi, .85rem) }
  .word { position: absolute; width: 1px; height: 1px; overflow: hidden; clip-path: inset(50%) }
}
