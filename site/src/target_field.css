/* The line is always there, and no taller than the field, so the slider doesn't jump as it's moved. */
.target { display: grid; grid-template-columns: 8.5rem minmax(0, 1fr); align-items: end; gap: 0.6rem }
p { font-size: 0.8rem; line-height: 1.3 }

.depth { display: flex; align-items: center; gap: 0.6rem; white-space: nowrap }
.depth input { flex: 1; min-width: 0 }
