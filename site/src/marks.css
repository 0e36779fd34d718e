.halo { stroke: var(--blueprint); stroke-width: 0.17; opacity: 0.65 }
.line { stroke: white; stroke-width: 0.07 }
.strong .line { stroke-dasharray: 1.4 0.25 0.2 0.25 }
.weak .line { stroke-dasharray: 0.4 0.3 }
.neutral .line { stroke: var(--highlight); stroke-dasharray: 0.12 0.16 }

text {
  font-size: 0.62px;
  font-weight: 600;
  paint-order: stroke;
  stroke: var(--blueprint);
  stroke-linejoin: round;
  stroke-width: 0.2;
}

.balance circle { fill: white; stroke: var(--blueprint); stroke-width: 0.1 }
.balance path { fill: var(--blueprint) }
