.chart { --row: clamp(1.1rem, (100dvh - 15.3rem - 306 * var(--unit)) / 11, 2.1rem); position: relative; overflow: hidden }

.second {
  display: flex; align-items: center; justify-content: space-between; height: var(--row); padding-inline: .45rem;
  border-top: 1px solid var(--rule); color: var(--faded-ink); font-size: .7rem; line-height: 1; font-variant-numeric: tabular-nums;
  transition: background-color .3s;
}
.note { display: flex; align-items: center; gap: .25em; letter-spacing: .04em; text-transform: uppercase }
.fog { border-color: #cfd3d8; background: repeating-linear-gradient(135deg, #dfe3e8 0 7px, #eceef0 7px 14px) }
.now { background-color: #fbe9c8; color: var(--ink); font-weight: 700 }
.click { border-top: 0; box-shadow: inset 0 0 0 2px var(--ink); border-radius: 0 0 16px 16px; color: var(--ink); font-weight: 800; padding-inline: .7rem }

.plot, .layer, .layer > svg { position: absolute; inset: 0 }
.layer > svg { z-index: 1; width: 100%; height: 100%; overflow: visible }
.sliding { color: var(--faded-ink); animation: slide .3s ease-out }
.from-run { color: var(--bright-red) }

line { stroke: currentColor; stroke-width: 1.5; marker-end: url(#tip-habit) }
.from-run line { stroke-width: 2; marker-end: url(#tip-run) }
marker { fill: currentColor }

.bar {
  position: absolute; border: 1.5px solid var(--print); border-radius: 7px;
  background: var(--act); color: var(--on-act, #fff);
}
.from-run .bar { outline: 2px solid var(--bright-red); outline-offset: -2px; box-shadow: inset 0 0 0 2px var(--print) }

/* Arrows cross over a bar, but under its icon and word. For that, neither a bar nor a layer may be
   a stacking context, as a container or a translated element can be. */
.over-arrows { container: bar / inline-size; position: relative; z-index: 2; height: 100% }
.word, .label :global(svg) { border-radius: 3px; background: var(--act) }
.label { display: flex; align-items: center; justify-content: center; gap: .1em .25em; height: 100%; font-size: .78rem; font-weight: 700; line-height: 1 }

@container bar (width < 4.2rem) {
  .label { flex-direction: column; justify-content: end; padding-bottom: .25rem; font-size: clamp(.6rem, 28cqi, .7rem) }
  .one-row { justify-content: center; padding: 0 }
  .one-row .word { display: none }
}
@container bar (width < 1.9rem) { .word { display: none } }

.run { position: absolute; top: 0; margin-left: -1px; border-left: 2px dashed var(--bright-red); transition: left .15s }
.run span {
  position: absolute; bottom: 0; left: -1px; z-index: 2; display: grid; place-items: center; width: 1.5rem; height: 1.5rem;
  border-radius: 50%; background: var(--ink); color: #fff; font-size: .8rem; translate: -50% 50%;
}

@keyframes slide { from { inset-block: var(--row) calc(-1 * var(--row)) } }

@media (width < 60rem) { .chart { --row: clamp(.98rem, (100dvh - 40rem) / 11, 1.7rem) } }

@media (width < 40rem) {
  .note span { display: none }
  .second { padding-inline: .2rem }
  .click { padding-inline: .4rem }
}

/* Forced colors drop gradients and shadows, and would draw an icon in the text's color on its act's. */
@media (forced-colors: active) {
  .fog {
    forced-color-adjust: none; border-color: CanvasText; color: CanvasText;
    background: repeating-linear-gradient(135deg, color-mix(in srgb, CanvasText 30%, Canvas) 0 4px, Canvas 4px 14px);
  }
  .fog > span { background: Canvas }
  .click { box-shadow: none; outline: 2px solid CanvasText; outline-offset: -2px }
  .label :global(svg) { forced-color-adjust: none; color: var(--on-act, #fff) }
}
