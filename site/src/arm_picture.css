text { font-size: 11px }

.wall { fill: #24405f; stroke: #3c5d85 }

/* The strokes hide the seams between neighboring strips. */
.top { fill: #b7c3d1; stroke: #b7c3d1; stroke-linejoin: round; stroke-width: 0.6 }
.flank { fill: #74869c; stroke: #74869c; stroke-linejoin: round; stroke-width: 0.8 }
.face { fill: #eef2f6 }

.limit { fill: none; stroke: #f0642d; stroke-dasharray: 3 2; stroke-width: 1.3 }
.travel { stroke: #f0642d; stroke-linecap: round; stroke-width: 2 }
.moved { fill: #f0642d }
.load { fill: none; stroke: var(--highlight); stroke-linecap: round; stroke-linejoin: round; stroke-width: 2 }
