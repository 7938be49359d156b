.stars { stroke: #e9efff; stroke-linecap: round; opacity: 0.85 }
.hatch { fill: var(--unsampled) }
.too-low { fill: none; stroke: var(--night); opacity: 0.65 }
.limit { fill: none; stroke: #6f82b0; stroke-width: 0.25; stroke-dasharray: 1 1 }
.highest { fill: var(--night) }
.blocked { fill: var(--ground); stroke: #4b4756; stroke-width: 0.25; stroke-linejoin: round }
.horizon { fill: none; stroke: #46557d; stroke-width: 0.4 }
.grid { fill: none; stroke: #9fb4e8; stroke-width: 0.15; opacity: 0.22 }

text { fill: #8492b5; font-size: 2.9px; text-anchor: middle; dominant-baseline: central }
.compass { fill: #dbe4fb; font-size: 5px; font-weight: 600 }

.cloud { fill: var(--cloud); opacity: 0.8 }
