.day-row { flex: 1; min-width: 0; padding-block: 0.15rem; }
.face { display: grid; grid-template-columns: 11rem minmax(0, 1fr) auto; align-items: start; gap: 0 1rem; cursor: pointer; -webkit-tap-highlight-color: transparent; }

.choose { display: grid; grid-template-columns: auto minmax(0, 1fr); align-items: center; gap: 0 0.25rem; text-align: start; white-space: normal; overflow-wrap: anywhere; }
.choose[aria-expanded="true"] :global(svg) { rotate: 90deg; }
.choose small { grid-column: 2; color: var(--muted-foreground); }

dl { display: grid; grid-template-columns: 3fr 3fr 2fr 2fr 2fr; gap: 0.25rem 0.75rem; font-variant-numeric: tabular-nums; }
dt { color: var(--muted-foreground); font-size: 0.75rem; font-weight: 400; }
dd { font-weight: 600; line-height: 1.3; }
.refused { color: var(--refused); }

.controls { display: flex; align-items: center; white-space: nowrap; cursor: auto; }
.controls label { margin-inline-end: auto; padding-inline-end: 0.5rem; }
.notes { grid-column: 2 / -1; font-size: 0.9rem; }
.details { margin-top: 0.6rem; }
.details :global(h2) { overflow-wrap: anywhere; }

@media screen and (width < 64rem) {
  .face { grid-template-columns: minmax(0, 1fr) auto; row-gap: 0.25rem; }
  .controls { grid-area: 1 / 2; }
  dl, .notes { grid-column: 1 / -1; }
}

@media screen and (width < 40rem) {
  .choose { grid-column: 1 / -1; }
  .controls { grid-area: auto / 1 / auto / -1; order: 1; }
  dl { grid-template-columns: repeat(6, minmax(0, 1fr)); }
  dl > div { grid-column: span 2; }
  dl > .till { grid-column: span 3; }
  .details :global(.panel) { padding: 0; border: 0; }
}

/* The list of those who weren't served comes in pages, so it's left off the paper. */
@media print {
  .hint, .controls, .details, .choose :global(svg), .days > :global(li) > :global(button) { display: none; }
  .days > :global(li) { padding-inline: 0.6rem; break-inside: avoid; }
  .face { grid-template-columns: 9rem minmax(0, 1fr); }
  .choose { display: grid; grid-template-columns: minmax(0, 1fr); }
  .choose small { grid-column: 1; }
}
