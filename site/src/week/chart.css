#week-chart { break-inside: avoid; print-color-adjust: exact; }

.key { display: flex; flex-wrap: wrap; gap: 0.4rem 0.6rem; font-size: 0.75rem; font-weight: 700; }
.key span { display: flex; align-items: center; gap: 0.2rem; }

.strip { --border-line: 1.5px; container-type: inline-size; display: grid; grid-auto-flow: column; grid-auto-columns: minmax(0, 1fr); gap: 2px; }
.plot { position: relative; height: 10rem; margin: 1.2rem 0; }

.swap { position: absolute; left: -3px; width: 4px; min-height: 4px; background: var(--foreground); border-radius: 2px; }
.swap-sign, .trip span { position: absolute; display: flex; font-size: 0.85rem; translate: -50%; }
.swap-sign { bottom: calc(100% + 3px); left: -1px; }

.trip { position: absolute; inset-block: 0; min-width: 2px; background: color-mix(in srgb, var(--foreground) 25%, transparent); }
.trip span { top: calc(100% + 3px); left: 50%; }

.label { display: block; overflow: hidden; color: var(--muted-foreground); font-size: 0.75rem; text-align: center; text-overflow: ellipsis; white-space: nowrap; }

/* Where there's no room for the names, the numbers match the rows'. */
@container (width < 34rem) { .day-name { display: none; } }
@container (width < 60rem) { .crowded .day-name { display: none; } }
