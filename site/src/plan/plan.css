.board { display: grid; grid-template-columns: minmax(0, 1fr); align-items: start; gap: 1rem; padding: 0; }

@media (width >= 64rem) {
  .board { grid-template-columns: minmax(0, 1fr) 25rem; grid-template-rows: auto 1fr; }
  .side { grid-area: 1 / 2 / 3; }
}
