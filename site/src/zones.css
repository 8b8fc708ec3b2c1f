.zone { fill: none; stroke: var(--marker-light); stroke-width: calc(3 * var(--enlarged)) }
.tag { cursor: pointer }
.tag circle { fill: var(--marker); stroke: #fff; stroke-width: 5 }
.tag text { fill: #fff; font-size: 40px; font-weight: 700; text-anchor: middle; dominant-baseline: central }

@media (width < 52rem) { .tag { scale: 1.7 } }
