.print { display: block; width: 100%; height: auto }
.portrait { flex: none; width: 2.1rem; height: 2.1rem; border-radius: 50%; background: var(--rule) }
