.camera {
  display: grid; gap: .7rem; padding: .9rem; border-radius: 16px;
  background: linear-gradient(#45362e, #2b211c); color: #fff6e6;
  box-shadow: inset 0 1px #ffffff30, 0 4px 14px #33261f40;
}

.display { display: flex; align-items: center; gap: .7rem; padding: .35rem .8rem; border-radius: 9px; background: #17110e }
.lamp { flex: none; width: .85rem; height: .85rem; border-radius: 50%; background: #5a2a20 }
.counting .lamp { animation: lamp 1s infinite }
.hurry .lamp { animation-duration: .34s }
.seconds { min-width: 3.4rem; color: var(--gold); font: 700 2.1rem/1.15 ui-monospace, Menlo, Consolas, monospace }
.seconds small { color: inherit; font-size: .9rem }
.film { margin-left: auto; font-size: .9rem }

.shutter {
  display: block; padding: .8rem .5rem; border-radius: 2rem; background: var(--bright-red); color: #fff;
  font-size: 1.15rem; font-weight: 700; text-align: center; cursor: pointer;
  box-shadow: inset 0 2px #ffffff40, 0 4px 0 var(--dark-red); transition: translate .08s, box-shadow .08s;
}
.shutter:hover { background: #c73a22 }
.shutter:focus-visible { outline: 2px solid var(--gold); outline-offset: 3px }
.shutter:active, .counting .shutter { translate: 0 3px; box-shadow: 0 1px 0 var(--dark-red) }
.counting .shutter { background: var(--dark-red); opacity: 1; cursor: default }

.tools { display: flex; gap: .4rem; margin-top: .25rem }
.tools button { flex: auto; gap: .3rem; padding-inline: .3rem; border-color: #ffffff30; background: #ffffff14; color: inherit; font-size: .85rem; white-space: nowrap }
.tools button:hover:enabled { background: #ffffff2a }

/* Each build warns that this is painted on every frame. It stays, since the glow draws in around a
   lamp that keeps its size, and a layer that's only faded or scaled doesn't look the same. The cost
   is one small dot, for the ten seconds of a countdown. */
@keyframes lamp { 0%, 35% { background: #ff5a3c; box-shadow: 0 0 12px 3px #ff5a3c } }

@media (width < 60rem) {
  /* This is how tall the rules below make the camera. game.css keeps the focus clear of it. */
  :global(.game) { --camera-height: 6.6rem }
  .camera { grid-template-columns: auto 1fr; gap: .4rem .6rem; padding: .55rem .55rem .8rem; border-radius: 16px 16px 0 0 }
  .display { gap: .4rem; padding: .2rem .55rem }
  .seconds { min-width: 2.5rem; font-size: 1.5rem }
  .film { width: min-content; font-size: .7rem; line-height: 1.1; white-space: nowrap }
  .film span { display: none }
  .shutter { padding-block: .55rem; font-size: 1.05rem }
  .tools { grid-column: 1 / -1 }
}

/* Forced colors drop the gradient, and the chart would show through. */
@media (forced-colors: active) { .camera { background: Canvas; outline: 1px solid CanvasText } }
