.timeline { display: grid; grid-template-columns: auto minmax(0, 1fr); gap: 0.3rem 0.75rem }
.play { grid-row: 1 / 3; flex-direction: column; width: 4.75rem; height: auto; padding: 0 }

.moment { display: flex; gap: 0 0.75rem; margin: 0; font-variant-numeric: tabular-nums; white-space: nowrap }
.moment span { overflow: hidden; text-overflow: ellipsis }
.cable { flex: none; margin-left: auto; color: var(--cable) }

.graph { position: relative; height: 4.5rem; margin-right: 2.9rem; border-block: 1px dashed var(--limit); background: var(--panel) }
.graph small { position: absolute; left: calc(100% + 0.3rem); color: var(--limit); font-size: 0.68rem }
.upper { top: -0.2rem }
.lower { bottom: -0.2rem }

svg, input { position: absolute; inset: 0; width: 100%; height: 100% }
path { fill: none; stroke: var(--cable); stroke-width: 1.5; stroke-linecap: round; vector-effect: non-scaling-stroke }
.done { stroke: var(--measured) }
.arrivals { stroke: var(--planned); stroke-width: 4 }
.past { fill: var(--measured); opacity: 0.08 }

input { appearance: none; margin: 0; border-radius: 0; background: none; cursor: ew-resize }
input::-webkit-slider-runnable-track { height: 100%; background: none }
input::-webkit-slider-thumb { appearance: none; width: 3px; height: 100%; margin: 0; border: 0; border-radius: 0; background: white; box-shadow: none }
input::-moz-range-track { background: none }
input::-moz-range-thumb { width: 3px; height: 100%; border: 0; border-radius: 0; background: white }

@media (width < 34rem) {
  .moment { gap: 0 0.5rem; font-size: 0.72rem }
}
