form { display: grid; grid-template-columns: repeat(auto-fit, minmax(8rem, 1fr)); align-items: end; gap: 0.5rem 0.75rem; max-width: none; }
form > * { margin: 0; }
form > button { align-self: end; width: 100%; }
p { grid-column: 1 / -1; }
p:empty { position: absolute; }
