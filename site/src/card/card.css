.card-screen { max-width: 50rem; margin-inline: auto; }

.paper { padding: clamp(1rem, 4vw, 2.5rem); color: var(--foreground); background: white; border-radius: 4px; box-shadow: 0 2px 14px #0002; }
.paper :is(h2, h3, p, dl, dd, ul) { margin: 0; }

header { display: flex; flex-wrap: wrap; align-items: baseline; justify-content: space-between; gap: 0 1rem; padding-bottom: 0.75rem; border-bottom: 3px solid; }
h2 { font-size: 1.7rem; }
h3 { font-size: 1.25rem; overflow-wrap: anywhere; }

section { display: grid; grid-template-columns: 12rem 1fr; gap: 0.75rem 2rem; padding: 1.25rem 0; border-bottom: 1px solid var(--input); break-inside: avoid; }

.expected { color: var(--rich); font-weight: 600; }
.orders { display: grid; gap: 0.4rem; }

dl { display: flex; justify-content: space-between; }
dt { display: flex; align-items: center; gap: 0.3rem; color: inherit; font-weight: 600; }
dd { font-size: clamp(1.5rem, 6vw, 2.2rem); font-weight: 700; line-height: 1.1; }
.phone { display: grid; justify-items: end; }

.share { height: 0.7rem; overflow: hidden; background: var(--phone); border-radius: 1rem; print-color-adjust: exact; }
.share i { display: block; height: 100%; background: var(--cash); }

ul { padding: 0.3rem 0 0 1.1rem; font-size: 0.9rem; }
li { margin: 0.15rem 0; }
footer { padding-top: 1rem; color: var(--muted-foreground); font-size: 0.85rem; }

@media screen and (width < 40rem) {
  section { grid-template-columns: 1fr; }
}

@media print {
  .controls { display: none; }
  .paper { padding: 0; box-shadow: none; }
}
