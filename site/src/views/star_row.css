.stars { display: inline-flex; gap: .1em }
.won { fill: var(--gold); color: #b97a00 }
.missing { opacity: .45 }
