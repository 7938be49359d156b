.slew, .marker { color: var(--planned) }
.pinned { color: var(--pinned) }
.measured { color: var(--measured) }

.slew { fill: none; stroke: currentColor; stroke-width: 0.45; opacity: 0.75 }
.long-way { stroke: var(--limit); stroke-dasharray: 1.6 1; opacity: 1 }

.marker circle { fill: #0b1533; stroke: currentColor; stroke-width: 0.4 }
.marker text {
  fill: #eaf4ff;
  font-size: 2.9px;
  font-weight: 600;
  text-anchor: middle;
  dominant-baseline: central;
}

.marker:is(.measured, .pinned) circle { fill: currentColor }
.marker:is(.measured, .pinned) text { fill: var(--night) }

.marker.set-aside circle { fill: #0b1533; stroke: var(--set-aside); stroke-dasharray: 0.9 0.6 }
.marker.set-aside text { fill: var(--set-aside) }

.suspect { fill: none; stroke: var(--suspect); stroke-width: 0.9 }

/* The numbers have to stay readable as the chart shrinks. */
@container (max-height: 640px) {
  .marker circle { r: 3.2px }
  .marker text { font-size: 3.6px }
}

@container (max-height: 440px) {
  .marker circle { r: 3.9px }
  .marker text { font-size: 4.6px }
}
