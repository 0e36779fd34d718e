.legend { display: flex; align-items: center; gap: 0.6rem }
svg { flex: 1; min-width: 2rem; height: 0.6rem; border-radius: 1rem }

/* There's room for two lines, so that the page doesn't jump as the reading changes. */
@media (width < 72rem) {
  .reading { min-height: 2lh }
}
