.panel .pair { display: grid; grid-template-columns: repeat(2, minmax(0, 1fr)); column-gap: 1.5rem }

.gauge { display: grid; gap: 0.1rem; overflow-wrap: anywhere; --bar: light-dark(#14926a, #5fe0b0) }
.gauge.over { --bar: var(--destructive) }
.gauge strong { font-size: 1.4rem; font-variant-numeric: tabular-nums; line-height: 1.2 }
.track { height: 0.4rem; overflow: hidden; border-radius: 1rem; background: var(--border) }
.track div { height: 100%; background: var(--bar); transition: width 0.2s }
