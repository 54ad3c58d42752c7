/* No bubble reaches the strip of sky above the drawing, so that's where the Paused badge goes. */
.stage { --sky: 1.15rem; position: relative; padding-top: var(--sky); overflow: clip }
.stage > svg { display: block; overflow: visible }

.bubble { animation: pop .2s ease-out }
.bubble path { fill: var(--act); stroke: #fff; stroke-width: 2 }
.bubble text { fill: var(--on-act, #fff); font-size: 16px; font-weight: 800; text-anchor: middle }
.hidden-act { opacity: .8 }

@keyframes pop { from { scale: .4; opacity: 0 } }

.gaps { position: absolute; inset: 0; display: flex; flex-direction: row; gap: 0; min-width: 0; padding: 0; border: 0 }
.gaps label { position: relative; flex: 1; display: flex; align-items: end; justify-content: center; min-width: 0; padding-bottom: .3rem; cursor: pointer }
.gaps input { position: absolute; inset: 0; z-index: 1; width: 100%; height: 100%; margin: 0; opacity: 0; cursor: inherit }
.gaps:disabled label { cursor: default }

/* It's "You" that has to be scrolled into view, since a short window can't show the whole stage. */
.gaps input:focus-visible { top: auto; height: 2.25rem }

.you {
  display: flex; align-items: center; gap: .2rem; padding: .3rem;
  border: 2px dashed #33261f99; border-radius: 2rem; background: #ffffffb0;
  color: var(--ink); font-size: .8rem; line-height: 1; transition: translate .15s, opacity .2s;
}
.you b { display: none }
input:hover + .you { translate: 0 -3px; background: #fff }
input:checked + .you { padding-inline: .5rem; border: 2px solid #fff; background: var(--primary); color: #fff; box-shadow: 0 2px 6px #0005 }
input:checked + .you b { display: inline }
input:focus-visible + .you { outline: 3px solid var(--ink); outline-offset: 1px }
.gaps:disabled input:not(:checked) + .you { opacity: 0 }

.paused {
  position: absolute; top: 0; left: 0; display: flex; align-items: center; gap: .25rem; height: var(--sky); margin: 0; padding: 0 .7rem;
  border-bottom-right-radius: .6rem; background: #2b211cd0; color: #fff; font-size: .75rem; line-height: 1; pointer-events: none;
}

.flash { position: absolute; inset: 0; background: #fff; opacity: 0; pointer-events: none; animation: flash .7s ease-out }

/* While a picture is reviewed, the stage has a print's white border. */
.border { position: absolute; inset: 0; border: .55rem solid #fff; box-shadow: inset 0 0 2.5rem #7a4a1e55; pointer-events: none }

@keyframes flash { from { opacity: 1 } }

@media (width < 40rem) {
  .you { padding: .15rem; border-width: 1px; font-size: .65rem }
  input:checked + .you { padding-inline: .15rem; border-width: 1px }
  input:checked + .you b { display: none }
  input:focus-visible + .you { translate: 0 -3px }
  .gaps label { padding-bottom: .1rem }
  .border { border-width: .25rem }
}

/* The drawing keeps its colors, so "You" and its focus ring need their own to be seen against it. */
@media (forced-colors: active) { .you { forced-color-adjust: none } }
