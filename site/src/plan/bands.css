svg { display: block; width: 100%; height: 100%; overflow: visible; }

.phone-band { fill: var(--phone-soft); }
.cash-band { fill: var(--cash-soft); }
.border { fill: none; stroke: var(--foreground); stroke-width: var(--border-line, 1.75px); stroke-linejoin: round; vector-effect: non-scaling-stroke; }

.name { padding: 0 0.35rem; border-radius: 4px; font-size: 0.75rem; font-weight: 700; print-color-adjust: exact; }
.name.phone { background: var(--phone-soft); }
.name.cash { background: var(--cash-soft); }
