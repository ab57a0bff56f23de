.player { display: grid; gap: 0.25rem; }
.play { min-width: 6.5rem; }
.reading { display: flex; flex-wrap: wrap; gap: 0 1.25rem; font-variant-numeric: tabular-nums; }
.earned { color: var(--rich); }
.player :global(input) { width: calc(100% + 1rem); max-width: none; height: 1.25rem; margin: 0 -0.5rem; accent-color: var(--foreground); }

@media (width < 44rem) {
  .reading { gap: 0 0.75rem; font-size: 0.85rem; }
  .story { min-height: 3lh; }
}
