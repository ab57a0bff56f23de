.board { display: grid; grid-template-columns: minmax(0, 1fr); align-items: start; gap: 1rem; }
.nothing { justify-items: center; padding-block: 4rem; text-align: center; }

@media (width >= 64rem) {
  .board { grid-template-columns: minmax(0, 1fr) 25rem; grid-template-rows: auto 1fr; }
  .side { grid-area: 1 / 2 / 3; }
}
