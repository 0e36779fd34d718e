@import "stet/look";

@palette { color: #c8501e; gray: cool }

:root {
  --font-size: 14px;
  --radius: 8px;

  /* Panels come and go during a stroke, and the board mustn't shift under the pointer. */
  scrollbar-gutter: stable;

  /* The drawings keep their blueprint colors in light mode and dark. */
  --blueprint: #12233a;
  --blueprint-text: #c2d3e8;
  --metal: #cfd6de;
  --lightened: #5fe0b0;
  --highlight: #ffd84d;
}

html, body { background: light-dark(#eceff3, #0b1119) }

.panel {
  display: grid;
  grid-template-columns: minmax(0, 1fr);
  align-content: start;
  gap: 0.7rem;
  padding: 0.9rem 1rem;
  border: 1px solid var(--border);
  border-radius: 12px;
  background: var(--card);
}
.panel h2 { margin: 0; font-size: 1rem }
.panel p { margin: 0 }
.hint { color: var(--muted-foreground); font-size: 0.8rem }

.blueprint { display: block; width: 100%; border-radius: 8px; background: var(--blueprint) }
.blueprint text { fill: var(--blueprint-text); text-rendering: geometricPrecision }

.facts { display: grid; grid-template-columns: 1fr; gap: 0.35rem; margin: 0 }
.facts > div { display: flex; flex-wrap: wrap; gap: 0 0.75rem }
.facts dt { color: var(--muted-foreground); font-weight: 400 }
.facts dd { margin: 0 0 0 auto; font-weight: 600; font-variant-numeric: tabular-nums; text-align: end }
