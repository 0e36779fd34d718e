.comparison :global(:is(th, td)) { height: auto; padding: 0.3rem 0.4rem; font-size: 0.85rem; white-space: nowrap }
.comparison :global(td:last-child) { font-weight: 600 }
