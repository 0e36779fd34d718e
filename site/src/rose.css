#rose { gap: 0.45rem }
svg { max-height: 18rem }
text { font-size: 14px }
#rose .after-label { fill: var(--lightened) }

.ring { fill: none; stroke: #35537a }
.drawn { fill: #cfd6de40; stroke: var(--metal); stroke-linejoin: round; stroke-width: 2 }
.after { fill: #5fe0b033; stroke: var(--lightened); stroke-linejoin: round; stroke-width: 2 }
.needle { stroke: var(--highlight); stroke-dasharray: 4 3; stroke-width: 1.5 }
.tip { fill: var(--highlight) }
