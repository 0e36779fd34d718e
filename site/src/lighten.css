select { width: auto }
.segmented button { padding-inline: 0.6rem }
.offer strong { color: light-dark(#0b7a57, #5fe0b0); font-size: 1.15rem }
.row:empty { display: none }
