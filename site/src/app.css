main {
  display: grid;
  grid-template-areas: "header header header" "setup drawing results";
  /* The board is square, so the window's height limits its width. */
  grid-template-columns: 17.5rem minmax(0, max(38rem, 100dvh - 15rem)) minmax(22rem, 27rem);
  place-content: start center;
  gap: 0.75rem;
  padding: 0.75rem;
}
main.held { overflow-anchor: none }
main > div { display: grid; grid-template-columns: minmax(0, 1fr); align-content: start; gap: 0.75rem }

header { grid-area: header; display: flex; flex-wrap: wrap; align-items: baseline; gap: 0.1rem 1rem }
h1 { margin: 0; font-size: 1.35rem }
header p { margin: 0 }

.setup { grid-area: setup }
.drawing { grid-area: drawing }
.results { grid-area: results }
.caveat { margin: 0 1rem }

@media (width < 72rem) {
  main {
    grid-template-areas: "header header" "drawing results" "setup results";
    grid-template-columns: minmax(0, 1fr) 22rem;
    grid-template-rows: auto auto 1fr;
  }
}

@media (width < 48rem) {
  main { grid-template: none / minmax(0, 1fr); padding: 0.5rem }

  /* In one column, the board comes first and the reference figures last. */
  main > div { display: contents }
  header { grid-area: auto; order: -2 }
  .drawing > :global(:first-child) { order: -1 }
  main :global(:is(#rose, #properties)) { order: 1 }
}
