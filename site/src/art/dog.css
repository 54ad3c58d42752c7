.coat { fill: var(--skin) }
.patch { fill: color-mix(in srgb, var(--skin) 45%, #4a2c1a) }
.pale { fill: #fff7ea; stroke-width: 2 }
.fang { stroke-width: 1 }
.nose { fill: var(--ink) }
.throat { fill: #6d2430 }
.tongue { fill: #f2788a; stroke-width: 1.8 }
.perked { rotate: 55deg; transform-origin: -20px -27px }
.tail { transform-origin: 28px 64px }
:global(.moving) .wagging { animation: wag .16s infinite alternate }

@keyframes wag { to { rotate: 22deg } }
