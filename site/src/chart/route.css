.slew, .marker { color: var(--planned) }
.pinned { color: var(--pinned) }
.measured { color: var(--measured) }

.slew { fill: none; stroke: currentColor; stroke-width: 0.45; opacity: 0.75 }
.long-way { stroke: var(--limit); stroke-dasharray: 1.6 1; opacity: 1 }

.marker circle { fill: #0b1533; stroke: currentColor; stroke-width: 0.4 }
.marker text {
  fill: #eaf4ff;
  font-size: 2.9px;
  font-weight: 600;
  text-anchor: middle;
  dominant-baseline: central;
}

.marker:is(.measured, .pinned) circle { fill: currentColor }
.marker:is(.measured, .pinned) text { fill: var(--night) }
