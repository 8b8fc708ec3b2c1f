.swatch { flex: none; width: 4.8rem; height: 4.8rem; border-radius: 8px; background: var(--felt) }
.ring { fill: none; stroke: var(--marker); stroke-width: 6 }
.snag { fill: none; stroke: #fff8e8; stroke-width: 11; stroke-linecap: round; filter: drop-shadow(0 0 4px #2b1708) }

@media (width < 52rem) { .swatch { width: 3.6rem; height: 3.6rem } }
