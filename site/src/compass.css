svg { width: 112px; height: 112px; cursor: crosshair; touch-action: none; user-select: none }

.face { fill: var(--night); stroke: var(--line) }
.ring { fill: none; stroke: #1d2547 }
.ring.lit { stroke: #7a6a55 }
.tick { stroke: #56628f }
.needle { fill: none; stroke: var(--amber); stroke-width: 3; stroke-linecap: round; stroke-linejoin: round }

text { fill: var(--soft); font-size: 10px; text-anchor: middle; dominant-baseline: central }
