.fleece { fill: #fffaf0; stroke-width: 2 }
.stripe { stroke: #fffaf0; stroke-width: 3; stroke-linecap: butt }
.band-edge { fill: none; stroke-width: 8 }
.band { fill: none; stroke-width: 4 }
