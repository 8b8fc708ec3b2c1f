.outline { fill: none; stroke: var(--marker-light); stroke-width: 5; stroke-linejoin: round }
.marker, .held { fill: none; stroke: var(--marker-light); stroke-width: 7 }
.lifeline { stroke: var(--marker); stroke-width: 9; stroke-dasharray: 26 14; stroke-linecap: round }
.sewn { fill: none; stroke: #fff; stroke-width: 3; stroke-dasharray: 7 7 }

.pin path { stroke: #e4e8f2; stroke-width: 6; stroke-linecap: round }
.pin .head { fill: var(--marker); stroke: #fff; stroke-width: 4 }
.pin .glint { fill: #fffa }
.pin .ripple { fill: none; stroke: var(--marker); stroke-width: 7 }
