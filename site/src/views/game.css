.game { display: grid; grid-template-columns: minmax(0, 1fr) 18.5rem; gap: 1rem; align-items: start }
.board { overflow: clip; border-radius: 16px; background: var(--print); box-shadow: 0 0 0 1px var(--rule), 0 4px 14px #33261f18 }
aside { display: grid; gap: .8rem }
.again { background: var(--print); box-shadow: 0 0 0 1px var(--rule); color: var(--ink) }
.again:hover { background: var(--rule) }

/* The warning reaches this far down the window, from its `top` through two lines and its padding. */
.app { --warning-bottom: 3.6rem }
.unsaved { position: sticky; top: .3rem; z-index: 4; margin: 0 0 .6rem; padding: .4rem .9rem; border-radius: 10px; background: var(--dark-red); color: #fff; font-size: .88rem; text-align: center }

/* The focus and a hint's words are scrolled clear of the warning and the camera, which stick to the
   window's edges. CSS can't measure those, so each has its size written beside its own rules, and
   in_view.tests fails if one grows over the focus. The spare room is for the focus ring. */
.app { --spare-room: .9rem }
.app :global(:is(:focus-visible, .coach)) { scroll-margin: var(--clear-above, .5rem) .5rem var(--clear-below, .5rem) }
.app:has(.unsaved) { --clear-above: calc(var(--warning-bottom) + var(--spare-room)) }

/* On a narrow screen it's all one column, and the camera stays within reach of a thumb. */
@media (width < 60rem) {
  .game { display: flex; flex-direction: column; align-items: stretch; gap: .6rem; --clear-below: calc(var(--camera-height) + var(--spare-room)) }
  aside { display: contents }
  aside :global(.coach) { order: -1 }

  /* The camera's own buttons are always in view, so reaching one mustn't scroll. */
  aside :global(.camera) { position: sticky; bottom: 0; z-index: 3; order: 1; --clear-below: 0px }
}
