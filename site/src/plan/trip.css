header label { display: flex; align-items: center; gap: 0.5rem; font-size: 0.85rem; }

/* The sentence changes under the pointer, and mustn't move the bars as it does. */
.verdict { min-height: 2lh; }
.pays { color: var(--rich); }
.costs { color: var(--refused); }

dl { display: grid; grid-template-columns: 1fr auto; gap: 0.2rem 0; font-size: 0.875rem; }
dd { padding-left: 1rem; text-align: end; font-variant-numeric: tabular-nums; }
.total { padding-top: 0.25rem; color: var(--foreground); border-top: 1px solid var(--border); font-weight: 700; }

.odds { min-height: 2lh; }
.refill { --heat-height: 3rem; }
