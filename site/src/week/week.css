.week { max-width: 68rem; margin-inline: auto; }
hgroup, hgroup > * { margin: 0; overflow-wrap: anywhere; }

.notices { display: flex; flex-wrap: wrap; gap: 0.4rem; }
.notices:empty { display: none; }

dl { display: grid; grid-template-columns: repeat(auto-fit, minmax(11rem, 1fr)); gap: 0.75rem 1.5rem; }
dl > div { display: grid; grid-row: span 3; grid-template-rows: subgrid; gap: 0; }
dt { color: inherit; font-weight: 600; }
.earned { color: var(--rich); font-size: 1.6rem; font-weight: 700; line-height: 1.2; }

.settings { display: flex; flex-wrap: wrap; align-items: start; gap: 0.5rem 1rem; }
.setting { display: grid; flex-grow: 1; gap: 0.25rem; min-width: min(18rem, 70vw); }

@media print {
  .week { gap: 0.75rem; color: var(--foreground); background: white; color-scheme: light; font-size: 0.85rem; }
  .week :global(.panel) { gap: 0.4rem; padding: 0; border: 0; }
  button, .unit, .setting :global(label) { display: none; }
}
