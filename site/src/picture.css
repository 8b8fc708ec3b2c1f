.picture { display: grid; grid-template: minmax(0, 1fr) auto / minmax(0, 1fr); gap: 0.6rem; min-width: 0 }

.felt {
  min-height: 0;
  overflow: hidden;
  border-radius: 14px;
  background: radial-gradient(ellipse at 50% 35%, #38282a, var(--felt) 75%);
}

.felt :global(.zoomable), .felt :global(.zoomable-frame) { height: 100%; background: none; border: 0 }
#knitting { margin-inline: auto }
.pinnable { cursor: crosshair }
.row-numbers { fill: #c4b2a8; font-size: 27px; text-anchor: middle; dominant-baseline: central }

.controls { display: flex; align-items: center; gap: 0.5rem 1.5rem }
.rows { display: flex; flex: 1; align-items: center; gap: 0.6rem; white-space: nowrap; min-width: 0 }
.rows input { flex: 1; min-width: 3rem }
.rows output { min-width: 2ch; font-weight: 600; font-variant-numeric: tabular-nums }

@media (width < 52rem) {
  .picture { gap: 0.3rem }
  .controls { gap: 0.6rem; font-size: 0.85rem }
  .controls button { padding-inline: 0.45rem; font-size: inherit }
  .rows { gap: 0.3rem; font-size: inherit }
}
