.download { display: flex; align-items: center; gap: 0.6rem; margin-inline-start: auto }
button { flex: none; border: 1px solid var(--border); background: var(--card) }
p { max-width: 13rem; margin: 0; line-height: 1.25 }

@media (width < 48rem) {
  .download { margin: 0.3rem 0 0 }
}
