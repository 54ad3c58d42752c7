.album {
  display: grid; gap: 1.7rem; padding: 1.5rem clamp(.9rem, 3vw, 2.5rem) 1.8rem; border-left: .9rem solid #7d2c1c; border-radius: 8px 18px 18px 8px;
  background: linear-gradient(90deg, #0005, #0000 2rem), #2f2723; color: var(--paper); text-align: center;
}

header { display: grid; justify-items: center; gap: .3rem }
header :global(.stars) { font-size: 2rem }
h2 { margin: 0; outline: 0; font: italic 700 clamp(1.4rem, 4vw, 2.1rem) / 1.2 var(--font-heading) }
p, figure { margin: 0 }
.missed { color: #ffd9a0 }
.ribbon {
  padding: .25rem 1.9rem; background: var(--gold); color: var(--ink); font: italic 700 1.05rem var(--font-heading); rotate: -2deg;
  clip-path: polygon(0 0, 100% 0, calc(100% - .8rem) 50%, 100% 100%, 0 100%, .8rem 50%);
}

.pages { display: flex; flex-wrap: wrap; justify-content: center; gap: 2rem }
.pages:empty { display: none }
.page {
  --heart-size: 1.25rem; position: relative; flex: 0 1 34rem; padding: .8rem; background: var(--print); color: var(--ink);
  box-shadow: 0 6px 18px #0007; rotate: -1.1deg; animation: paste .6s ease-out backwards;
}
.page:nth-child(even) { rotate: 1deg; animation-delay: .2s }
.page:nth-child(3) { rotate: -.4deg; animation-delay: .4s }

/* A strip of tape holds each print in. */
.page::before { content: ""; position: absolute; top: -.8rem; left: calc(50% - 3rem); width: 6rem; height: 1.6rem; background: #f3dfa2cc; rotate: -2deg }

/* A favorite that the album doesn't need is as large as a page, but framed and not taped in. */
.apart { display: flex; flex-wrap: wrap; justify-content: center }
.apart h3, .note { flex-basis: 100%; margin: 0 }
.note { margin-bottom: .8rem; color: #d9cab5; font-size: .8rem }
.apart .page { outline: .3rem solid #c99a3c; rotate: none; animation-delay: 0s }
.apart .page::before { content: none }

.caption { margin-top: .7rem; font: italic 1.25rem/1.25 var(--font-heading); text-wrap: balance }
.credit { margin-top: .35rem; color: var(--faded-ink); font-size: .8rem; text-wrap: balance }

footer { display: flex; flex-wrap: wrap; justify-content: center; gap: .6rem }
footer > :not(.primary) { background: var(--print); color: var(--ink) }

.shoebox { padding-top: 1rem; border-top: 1px dashed #ffffff40 }
h3 { margin: 0 0 .7rem; font: italic 1.1rem var(--font-heading) }
.shoebox div { display: flex; flex-wrap: wrap; justify-content: center; gap: 1rem }
.shoebox figure { --heart-size: 1rem; position: relative; flex: 0 1 16rem; color: #d9cab5; font-size: .8rem; text-wrap: balance }
.shoebox :global(.print) { margin-bottom: .35rem; border: .3rem solid #e9dfcd; filter: saturate(.7) }

@keyframes paste { from { scale: 1.12; opacity: 0 } }
