.layer { display: grid; grid-template-columns: minmax(0, 1fr); gap: 0.6rem; margin: 0; padding: 0 }
.layer:not(:has(:global(:focus-visible))) #board-keys { display: none }
