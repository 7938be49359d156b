.reticle { fill: none; stroke: white; stroke-width: 0.45 }
.range, .wound { fill: none; stroke: #26314f; stroke-width: 0.8; stroke-linecap: round }
.wound { stroke: var(--cable) }
.end-stop { fill: var(--limit) }
.bead { fill: white }
