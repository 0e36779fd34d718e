#board { cursor: crosshair; touch-action: none; user-select: none }
#board.moving { cursor: move }

/* Cells come and go under the pointer, so the board itself takes its events. */
#board :global(*) { pointer-events: none }

#ruling path { fill: none; stroke: #4d6c94; stroke-opacity: 0.35; stroke-width: 0.06 }
#crosses path { stroke: #12080a; stroke-linecap: round; stroke-width: 0.11 }
#hatching path { stroke: #0c8f66; stroke-width: 0.08 }
#rivets path { stroke: #3a2a05; stroke-linecap: round; stroke-width: 0.3 }

.cells { shape-rendering: crispEdges }
.hatched-edge { stroke: #10b27f; stroke-linecap: square; stroke-width: 0.16 }
.kept-edge { stroke: var(--highlight); stroke-linecap: square; stroke-width: 0.12 }
.cursor { fill: #12233a40; stroke: white; stroke-width: 0.12 }
