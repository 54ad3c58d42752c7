.skin { fill: var(--skin) }
.gloved .hand { fill: #fffaf0 }
.sore { fill: #ee6a5f }
.hair { fill: var(--hair) }
.fine { stroke-width: 1.8 }
.shirt { fill: var(--shirt) }
.collar, .fleece { fill: #fffaf0; stroke-width: 2 }
.trousers { fill: var(--trousers) }
.shoes { fill: #4a3428 }
.sleeve-edge { fill: none; stroke-width: 17 }
.sleeve { fill: none; stroke: var(--shirt); stroke-width: 12 }
.glasses { fill: #fff2; stroke-width: 2 }
.phone { fill: #39414f }
