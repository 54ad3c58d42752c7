.help { width: min(42rem, 100vw - 1.5rem); max-width: none; background: var(--print); color: var(--ink) }
h2 { outline: 0; font: 700 1.5rem var(--font-heading) }
ol { display: grid; gap: .5rem; padding-left: 1.3rem }
li { margin: 0 }
.fidgets { display: flex; flex-wrap: wrap; gap: .25rem; margin-top: .3rem }
.example { white-space: nowrap }
.help :global(dl.shortcuts) { font-size: .85rem }
