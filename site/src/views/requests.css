.requests { padding: .7rem .9rem .8rem; border-radius: 16px; background: var(--print); box-shadow: 0 0 0 1px var(--rule) }
h2 { display: flex; align-items: baseline; justify-content: space-between; margin: 0; font: 700 1.15rem var(--font-heading) }
h2 small { color: var(--faded-ink); font: 700 .85rem var(--font-sans) }
h3 { margin: .55rem 0 .3rem; color: var(--faded-ink); font: .8rem var(--font-sans); letter-spacing: 0 }

ul, ol { margin: 0; padding: 0; list-style: none }
li { position: relative; display: flex; align-items: center; margin: 0 }
.singles { display: flex; flex-wrap: wrap; gap: .28rem }
.pairs { display: grid; gap: .25rem }
.pairs span:not(.tick) { flex: 1; padding-left: .5rem; font-size: .9rem; font-weight: 600 }

.tick { display: grid; place-items: center; width: 1.25rem; height: 1.25rem; border: 1.5px dashed #a8967f; border-radius: 50%; background: var(--print); font-size: .8rem }
.singles .tick { position: absolute; right: -.2rem; bottom: -.25rem; width: .95rem; height: .95rem; font-size: .65rem }
.met .tick { border: 0; background: var(--good); color: #fff; animation: stamp .45s ease-out }
.tick :global(svg) { stroke-width: 3.5 }
.met { color: var(--good) }

.roll {
  --holes: repeating-linear-gradient(90deg, #0000 0 .45rem, var(--paper) 0 .8rem);
  display: grid; grid-template-columns: 1fr 1fr; gap: .35rem; padding: .95rem .45rem; border-radius: 6px;
  background: var(--holes) 0 .3rem / 100% .35rem no-repeat, var(--holes) 0 calc(100% - .3rem) / 100% .35rem no-repeat, #2b211c;
}
.roll li { justify-content: center; aspect-ratio: 5 / 2; overflow: hidden; border-radius: 3px; background: #45362e; color: #bba892; font-weight: 700 }
.roll :global(.print) { position: absolute; inset: auto 0 0; animation: develop 1.6s ease-out }

@keyframes stamp { from { scale: 2.2; opacity: 0 } }
@keyframes develop { from { filter: sepia(1) brightness(2.2) blur(2px); opacity: 0 } }
