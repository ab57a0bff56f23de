figcaption { display: flex; flex-wrap: wrap; gap: 0 1.5rem; margin: 0 0 0.75rem; font-size: 0.9rem; }

.hours { display: flex; height: 6rem; margin-bottom: 1.3rem; border-bottom: 1px solid var(--input); }
.hours div { position: relative; display: flex; flex: 1; align-items: end; justify-content: center; gap: 2px; min-width: 0; }
.hours div:hover { background: var(--muted); }
.hours i { width: min(36%, 2rem); border-radius: 3px 3px 0 0; }
.hours small { position: absolute; top: calc(100% + 0.2rem); color: var(--muted-foreground); font-size: 0.7rem; }

.withdrawals { background: var(--cash); }
.deposits { background: var(--phone); }
