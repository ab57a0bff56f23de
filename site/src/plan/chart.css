figcaption { display: flex; gap: 0.4rem; margin-top: 0.4rem; }

.plot { position: relative; height: 11rem; margin: 1.4rem 0; }

.closed {
  position: absolute;
  inset-block: 0;
  background: repeating-linear-gradient(135deg, color-mix(in srgb, var(--foreground) 22%, transparent) 0 2px, transparent 0 7px);
  border-inline: 1px solid var(--muted-foreground);
}

.closed span { position: absolute; bottom: calc(100% + 3px); left: 50%; translate: -50%; font-size: 0.75rem; font-weight: 700; }

.veil {
  position: absolute;
  inset-block: -1px;
  right: -1px;
  background: color-mix(in srgb, var(--card) 82%, transparent);
  border-left: 2px solid var(--foreground);
}

.mark {
  --size: clamp(8px, var(--share) * 56px, 20px);
  position: absolute;
  top: var(--y);
  box-sizing: border-box;
  width: var(--size);
  height: var(--size);
  translate: -50% -50%;
  border-radius: 50%;
}

.mark:hover { z-index: 1; outline: 2px solid var(--ring); }

.served { --size: 5px; background: var(--foreground); }

/* A small dot is hard to point at, so each has a wider target that can't be seen. */
.served::before { content: ""; position: absolute; inset: -5px; }

.turned_away { background: var(--refused); border: 1px solid var(--card); animation: arrive 0.3s; }
.turned_away.deposit { top: -0.75rem; }
.turned_away.withdrawal { top: calc(100% + 0.75rem); }

.lost { top: 50%; background: var(--card); border: 2px solid var(--refused); }

.ticks { position: relative; height: 1rem; color: var(--muted-foreground); font-size: 0.75rem; }
.ticks span { position: absolute; translate: -50%; }
.ticks span:first-child { translate: 0; }
.ticks span[style*="100%"] { translate: -100%; }

@keyframes arrive { from { scale: 0; } 60% { scale: 1.4; } }

@media (width < 40rem) {
  .served { --size: 3px; }
  .ticks span:nth-child(even) { display: none; }
}

@media (prefers-reduced-motion) { .mark { animation: none; } }
