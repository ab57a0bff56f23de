dl { display: grid; grid-template-columns: 12rem 12rem 1fr; gap: 0.5rem; }
dt { display: flex; align-items: center; gap: 0.35rem; color: inherit; font-size: 0.85rem; font-weight: 600; }
dd { font-size: 1.7rem; font-weight: 700; font-variant-numeric: tabular-nums; line-height: 1.2; white-space: nowrap; }

.earned { display: grid; justify-items: end; color: var(--rich); }

@media (width < 44rem) {
  dl { grid-template-columns: 1fr 1fr; }
  dd { font-size: 1.3rem; }
  .phone { display: grid; justify-items: end; }
  .earned { grid-column: 1 / -1; display: flex; align-items: baseline; justify-content: space-between; }
}
