.legend { display: flex; align-items: center; gap: 0.6rem }
svg { flex: 1; min-width: 2rem; height: 0.6rem; border-radius: 1rem }
