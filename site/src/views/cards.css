/* The notes show only where a small family leaves room beside the cards. */
.shelf { position: relative }
.margin { container: margin / inline-size; position: absolute; inset-block: 0; display: flex; align-items: center; width: calc((100% - var(--drawing-width) * var(--unit) * (1 - 1 / var(--lanes))) / 2) }
.margin:last-child { right: 0; text-align: right }
.margin p { display: none; margin: 0; padding-inline: .9rem; color: var(--faded-ink); font-size: .78rem; line-height: 1.35 }

@container margin (width > 10.5rem) { .margin p { display: block } }

/* There's half a lane to spare at each end, as on the stage. */
.cards { display: flex; justify-content: center }
.traits { container: card / inline-size; width: calc(100% / var(--lanes)); padding-block: .4rem .5rem; text-align: center }
.traits + .traits { box-shadow: -1px 0 var(--rule) }

h2 { margin: 0; font: 700 clamp(.5rem, 20cqi, 1.05rem) / 1.3rem var(--font-heading); letter-spacing: 0; white-space: nowrap }
.habit { display: flex; align-items: center; justify-content: center; gap: .3em; margin: .1rem 0 .3rem; color: var(--faded-ink); font-size: .75rem; white-space: nowrap }

ul { display: grid; gap: .2rem; margin: 0; padding: 0 4cqi; list-style: none }
li { display: grid; grid-template-columns: 1fr auto 1fr; align-items: center; gap: 1px; margin: 0 }

/* The delay is written on an arrow. */
.delay {
  padding: .15em .65em .15em .2em; background: var(--rule); font-size: .7rem; font-weight: 700; line-height: 1.1;
  clip-path: polygon(0 0, calc(100% - .5em) 0, 100% 50%, calc(100% - .5em) 100%, 0 100%);
}

@container card (width <= 7rem) {
  .every, .unit { position: absolute; width: 1px; height: 1px; overflow: hidden; clip-path: inset(50%) }
  .habit { font-size: .65rem }
  ul { padding: 0 1px }
  li { grid-template-columns: auto auto auto; justify-content: center; gap: 0 }
  .delay { padding-inline: 2cqi 8cqi; font-size: clamp(.6rem, 18cqi, .75rem) }
}
