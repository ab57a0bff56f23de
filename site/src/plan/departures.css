.departures { display: grid; gap: 0.4rem; }

.bars { position: relative; display: flex; height: 4.5rem; }
.bars:has(:global(:focus-visible)) { outline: 2px solid var(--ring); outline-offset: 4px; }
.bars span { position: relative; flex: 1; }
.bars i { position: absolute; inset-inline: 12%; min-height: 1px; opacity: 0.55; transition: top 0.15s, height 0.15s; }

.gains { background: var(--rich); }
.loses { background: var(--refused); }

.bars .chosen i { opacity: 1; }
.is-on .chosen { border-radius: 3px; outline: 2px solid var(--foreground); }

hr { position: absolute; inset-inline: 0; margin: 0; border: 0; border-top: 1px solid var(--input); }

/* The browser's own slider lies unseen over the bars, and its stops match them if its thumb is as wide as one. */
.bars :global(input) { position: absolute; inset: 0; width: 100%; height: 100%; margin: 0; padding: 0; appearance: none; opacity: 0; cursor: ew-resize; }
.bars :global(input)::-webkit-slider-thumb { appearance: none; width: calc(100% / var(--count)); height: 4.5rem; }

.ends { display: flex; justify-content: space-between; color: var(--muted-foreground); font-size: 0.75rem; }
