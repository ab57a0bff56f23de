.shop { display: grid; grid-template-columns: minmax(0, 1fr); align-items: start; gap: 1rem; max-width: 66rem; margin-inline: auto; }

@media (width >= 56rem) {
  .shop { grid-template-columns: minmax(0, 2fr) minmax(0, 3fr); }
}
