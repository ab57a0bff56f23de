.board { display: grid; grid-template-columns: minmax(0, 1fr); align-items: start; gap: 1rem; }
.lede { flex: 1 1 22rem; max-width: 44rem; }
.lede b { color: var(--foreground); }
.lede button { font: inherit; }
.nothing { justify-items: center; padding-block: 4rem; text-align: center; }

@media (width >= 64rem) {
  .board { grid-template-columns: minmax(0, 1fr) 25rem; grid-template-rows: auto 1fr; }
  .side { grid-area: 1 / 2 / 3; }
}
