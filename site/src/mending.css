/* From far off on a large chart, --enlarged keeps these as easy to see as on a sample. */
.outline { fill: none; stroke: var(--marker-light); stroke-width: calc(5 * var(--enlarged)); stroke-linejoin: round }
.marker, .held { fill: none; stroke: var(--marker-light); stroke-width: 7 }
.lifeline { stroke: var(--marker); stroke-width: calc(14 * var(--enlarged)); stroke-dasharray: calc(22 * var(--enlarged)) calc(18 * var(--enlarged)); filter: drop-shadow(0 0 3px #fff); stroke-linecap: round }
.sewn { fill: none; stroke: #fff; stroke-width: 3; stroke-dasharray: 7 7 }

.pin > * { scale: var(--enlarged) }
.pin path { stroke: #e4e8f2; stroke-width: 6; stroke-linecap: round }
.pin .head { fill: var(--marker); stroke: #fff; stroke-width: 4 }
.pin .glint { fill: #fffa }
.pin .ripple { fill: none; stroke: var(--marker); stroke-width: 7 }
