.toolbar { display: flex; flex-wrap: wrap; align-items: center; gap: 0.4rem }
.segmented button { padding-inline: 0.6rem }
.edits { display: flex; margin-inline-start: auto }

@media (width < 48rem) {
  .segmented button { padding-inline: 0.5rem }
  .edits { margin-inline-start: 0 }
}
