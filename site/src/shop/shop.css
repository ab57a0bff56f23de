.shop { display: grid; grid-template-columns: minmax(0, 1fr); align-items: start; gap: 1rem; max-width: 52rem; margin-inline: auto; }

@media (width >= 52rem) {
  .shop { grid-template-columns: repeat(2, minmax(0, 1fr)); }
}
