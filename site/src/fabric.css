path {
  --shade: color-mix(in oklab, var(--yarn) 58%, #2b1708);
  --shine: color-mix(in oklab, var(--yarn) 72%, #fff);
  stroke-linecap: round;
  stroke-linejoin: round;
}

.far_purls { fill: color-mix(in oklab, var(--yarn) 76%, #2b1708) }
.far_knits { fill: color-mix(in oklab, var(--yarn) 90%, #2b1708) }
.far_raised { fill: var(--shine) }

.backing { fill: var(--shade) }
.knits, .front, .purls, .behind { fill: var(--yarn); stroke: var(--shade); stroke-width: 1.4 }
.purls { fill: color-mix(in oklab, var(--yarn) 86%, #2b1708) }
.behind { fill: color-mix(in oklab, var(--yarn) 88%, #2b1708) }
.front_shadow { fill: none; stroke: #2b1708; stroke-width: 12; opacity: 0.28 }
.knits_shine, .front_shine, .purls_shine { fill: none; stroke: var(--shine); stroke-width: 6; opacity: 0.55 }
.purls_shine { stroke: var(--yarn) }

.boxes { fill: var(--yarn); stroke: #2b170855; stroke-width: 1.5 }
.symbols { fill: none; stroke: var(--symbol); stroke-width: 3 }
