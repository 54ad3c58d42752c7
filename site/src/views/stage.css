.stage { position: relative; overflow: hidden; background: #cfe9f5 }
.stage > svg { display: block; overflow: visible }

.bubble { animation: pop .2s ease-out }
.bubble path { fill: var(--act); stroke: #fff; stroke-width: 2 }
.bubble text { fill: var(--on-act, #fff); font-size: 16px; font-weight: 800; text-anchor: middle }

@keyframes pop { from { scale: .4; opacity: 0 } }
