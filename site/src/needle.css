.wood { fill: #c98f52; stroke: #6d4420; stroke-width: 2 }
.gleam { stroke: #ecc592; stroke-width: 5; stroke-linecap: round }
.wrap { fill: var(--yarn); stroke: color-mix(in oklab, var(--yarn) 50%, #2b1708); stroke-width: 2 }
.steel { fill: #c9d1e0; stroke: #4d566b; stroke-width: 2 }
