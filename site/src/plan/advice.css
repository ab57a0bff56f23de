#advice { gap: 0.5rem; background: color-mix(in oklab, var(--rich) 9%, var(--card)); border-color: color-mix(in oklab, var(--rich) 35%, var(--card)); }

h2 { display: flex; align-items: center; gap: 0.4rem; color: var(--rich); }
.plan { font-size: 1.1rem; }
.swap { font-size: 0.875rem; }
.compare { display: grid; grid-template-columns: 1fr auto; align-items: center; gap: 1rem; min-height: 2lh; font-size: 0.875rem; }
