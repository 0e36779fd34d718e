input { min-width: 0 }

/* The margin has room for the field above it. */
.refusal { grid-column: 1 / -1; font-size: 0.8rem; line-height: 1.3; scroll-margin-top: 5.5rem }
