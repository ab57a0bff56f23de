/* The border and the weight are what's left of it on paper. */
.made-up { grid-column: 1 / -1; flex: auto; margin: 0; padding: 0.4rem 0.75rem; font-size: 0.9rem; font-weight: 600; overflow-wrap: anywhere; background: var(--card); border: 1px dashed var(--refused); border-radius: var(--radius); }
