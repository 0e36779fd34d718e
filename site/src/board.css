#ruling path { fill: none; stroke: #4d6c94; stroke-opacity: 0.35; stroke-width: 0.06 }
#crosses path { stroke: #12080a; stroke-linecap: round; stroke-width: 0.11 }

.cells { shape-rendering: crispEdges }
