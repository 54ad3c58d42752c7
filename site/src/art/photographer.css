.runner { transition: translate 1s linear, scale 1s linear }
.stride { stroke: var(--ink); stroke-width: 2.5; stroke-linejoin: round }
.leg { fill: #3d5a80; transform-origin: 0 -70px }
.arm { transform-origin: 0 -120px }

.running { animation: bob .125s infinite alternate }
.running .leg { animation: kick .25s infinite alternate }
.running .arm { animation: pump .25s infinite alternate }
.running .other { animation-direction: alternate-reverse }

@keyframes bob { to { translate: 0 -6px } }
@keyframes kick { to { scale: 1 .55 } }
@keyframes pump { to { translate: 0 -12px; scale: .85 1 } }
