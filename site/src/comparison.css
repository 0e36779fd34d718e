.comparison :global(:is(th, td)) { height: auto; padding: 0.3rem 0.4rem; font-size: 0.85rem; white-space: nowrap }
.comparison :global(td:last-child) { font-weight: 600 }

@media (width < 72rem) {
  .comparison :global(:is(th, td)) { padding-inline: 0.2rem; font-size: 0.78rem }
}
