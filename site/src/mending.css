.outline { fill: none; stroke: var(--marker-light); stroke-width: 5; stroke-linejoin: round }
.marker, .held { fill: none; stroke: var(--marker-light); stroke-width: 7 }
.lifeline { stroke: var(--marker); stroke-width: 14; stroke-dasharray: 22 18; filter: drop-shadow(0 0 3px #fff); stroke-linecap: round }
.sewn { fill: none; stroke: #fff; stroke-width: 3; stroke-dasharray: 7 7 }

.pin path { stroke: #e4e8f2; stroke-width: 6; stroke-linecap: round }
.pin .head { fill: var(--marker); stroke: #fff; stroke-width: 4 }
.pin .glint { fill: #fffa }
.pin .ripple { fill: none; stroke: var(--marker); stroke-width: 7 }
