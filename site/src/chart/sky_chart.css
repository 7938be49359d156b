svg { display: block; width: 100cqmin; user-select: none }
.painting { cursor: crosshair; touch-action: none }
.on-star { cursor: pointer }

/* Shapes come and go under the pointer, so only the chart itself hears it. */
svg :global(*) { pointer-events: none }

.brush, .halo, .track { fill: none; stroke: white; stroke-width: 0.25 }
.track { stroke-dasharray: 0.6 0.6 }

.star-name {
  fill: white;
  stroke: var(--night);
  stroke-width: 1;
  stroke-linejoin: round;
  paint-order: stroke;
  font-size: 3.8px;
  font-weight: 600;
  text-anchor: middle;
}
