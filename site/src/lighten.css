select { width: auto }
.segmented button { padding-inline: 0.6rem }
.offer strong { color: light-dark(#0b7a57, #5fe0b0); font-size: 1.15rem }
.depth { display: flex; align-items: center; gap: 0.6rem; white-space: nowrap }
.depth input { flex: 1; min-width: 0 }
.row:empty { display: none }
