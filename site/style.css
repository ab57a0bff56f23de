@import "stet/look";

@palette { color: #14764a; gray: warm }

:root {
  --radius: 10px;

  /* Tables and fields sit on panels, and the page itself has the color `--desk`. */
  --background: var(--card);

  /* Cash is always ochre and the phone's balance is always blue. Green is kept for commission. */
  --cash: light-dark(#eeb04a, #c98d2c);
  --cash-soft: light-dark(#fbe3b5, #5d431b);
  --cash-text: light-dark(#8f5600, #f2c069);
  --phone: light-dark(#4b8fd6, #4784c4);
  --phone-soft: light-dark(#d3e6f9, #1e3a58);
  --phone-text: light-dark(#1b5c9e, #8fc0f2);
  --poor: light-dark(#e9e2cf, #3b3a33);
  --rich: light-dark(#0a7343, #46dd92);
  --refused: light-dark(#cf2f2f, #ff7d73);
  --desk: light-dark(#f6f3ec, #141311);
}

html, body { background: var(--desk); }

.top {
  display: flex;
  flex-wrap: wrap;
  align-items: center;
  gap: 0 2rem;
  padding: 0 max(1rem, 50vw - 40rem);
  background: var(--card);
  border-bottom: 1px solid var(--border);
}

.top h1 {
  display: flex;
  align-items: center;
  gap: 0.6rem;
  margin: 0;
  padding: 0.75rem 0;
  font-size: 1.1rem;
}

.top [role="tablist"] { align-self: stretch; margin: 0; border: 0; box-shadow: none; }
.top [role="tab"] { height: auto; min-height: 2.75rem; }

.history { display: flex; margin-inline-start: auto; }

main > [role="tabpanel"] { padding: 0; }
main { padding: 1rem max(1rem, 50vw - 40rem) 3rem; }

.screen, .pile { display: grid; grid-template-columns: minmax(0, 1fr); align-content: start; gap: 1rem; }

.panel {
  display: grid;
  grid-template-columns: minmax(0, 1fr);
  align-content: start;
  gap: 0.75rem;
  padding: 1rem 1.25rem;
  background: var(--card);
  border: 1px solid var(--border);
  border-radius: 14px;
}

.panel > header, .bar {
  display: flex;
  flex-wrap: wrap;
  align-items: center;
  justify-content: space-between;
  gap: 0.5rem 1rem;
}

.panel h2 { font-size: 1rem; }
.panel :is(h2, p, dl, dd, figure) { margin: 0; }

.pair { display: grid; grid-template-columns: repeat(2, minmax(0, 1fr)); align-items: end; gap: 0.75rem; }

.cash { color: var(--cash-text); }
.phone { color: var(--phone-text); }
.hint { margin: 0; color: var(--muted-foreground); font-size: 0.85rem; }

/* A press gives a grid the focus, and a browser then scrolls to show it, which would move another
   row under the pointer. With this margin it already fills the window, so nothing scrolls.
   A quick tap doesn't always make it :active, but does make it :hover. */
[role="grid"]:hover { scroll-margin: 100vh; }

/* The kinds of day are tabs that look like pills. */
.pills[role="tablist"] { display: flex; flex-wrap: wrap; gap: 0.4rem; border: 0; box-shadow: none; overflow: visible; }

.pills [role="tab"] {
  margin: 0;
  padding: 0.45rem 1rem;
  color: var(--foreground);
  background: var(--card);
  border: 1px solid var(--border);
  border-radius: 2rem;
  box-shadow: none;
}

.pills [role="tab"]::after { display: none; }
.pills [role="tab"][aria-selected="true"] { color: var(--background); background: var(--foreground); border-color: transparent; }

@media (width < 48rem) {
  .top { gap: 0; }
  .top [role="tablist"] { order: 1; width: 100%; justify-content: space-between; }
  .panel { padding: 0.9rem; }
}

@media print {
  html, body { background: none; }
  main { padding: 0; }
  .top { display: none; }
}
