.line { fill: none }
.brows { stroke-width: 2.2 }
.white { fill: #fff; stroke-width: 1.8 }
.pupil { fill: var(--ink); stroke: none }
.lid { fill: var(--skin); stroke-width: 1.8 }
.throat { fill: #6d2430 }
.tongue { fill: #f2788a; stroke-width: 1.5 }
.teeth { fill: #fff; stroke: none }
.blush { fill: #f4695f; opacity: .45; stroke: none }
.sparkle { fill: #ffd23f; stroke-width: 1.5 }
.water { fill: #9fdcf7; stroke: #3b8fc0; stroke-width: 1.5 }
.bubble { fill-opacity: .75 }
.spray { stroke: #3b8fc0; stroke-dasharray: 5 6 }
.glint { stroke: #fff; stroke-width: 3 }
