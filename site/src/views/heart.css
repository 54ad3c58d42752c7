/* The button is a finger wide, and the disc in its corner is smaller, so that it hides little. */
.heart { position: absolute; top: 0; right: 0; display: grid; place-content: start end; width: 2.75rem; height: 2.75rem; padding: .15rem; outline: 0; cursor: pointer }

span {
  display: grid; place-items: center; width: 1.6em; height: 1.6em; border-radius: 50%; background: var(--print); color: var(--faded-ink);
  font-size: var(--heart-size, .8rem); box-shadow: 0 1px 3px #0006;
}
.heart:hover span { color: var(--red) }
.heart[aria-pressed="true"] span { background: var(--red); color: #fff }
.heart[aria-pressed="true"] :global(svg) { fill: currentColor }
.heart:focus-visible span { outline: 2px solid var(--ink); box-shadow: 0 0 0 4px var(--gold) }

/* The print keeps its colors, and so does the heart. Forced colors would paint the whole button. */
@media (forced-colors: active) { .heart { forced-color-adjust: none; border: 0; background: none } }
