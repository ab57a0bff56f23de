.days { display: flex; gap: 0.5rem; padding: 2px; overflow-x: auto; border: 0; box-shadow: none; }

.days :global([role="tab"]) {
  flex: 1 0 8.6rem;
  justify-content: start;
  gap: 0.55rem;
  max-width: 14rem;
  height: auto;
  margin: 0;
  padding: 0.4rem;
  color: var(--foreground);
  border: 1px solid var(--border);
  border-radius: 10px;
  box-shadow: none;
}

.days :global([role="tab"])::after { display: none; }
.days :global([aria-selected="true"]) { border-color: var(--foreground); box-shadow: 0 0 0 1px var(--foreground); }

.thumbnail { --border-line: 1px; flex: 1; min-width: 2.2rem; height: 2.8rem; overflow: hidden; border-radius: 5px; }
.summary { display: grid; min-width: 4.8rem; text-align: start; line-height: 1.2; }
.summary b { overflow: hidden; font-size: 0.85rem; text-overflow: ellipsis; }
.summary small { color: var(--muted-foreground); font-size: 0.75rem; font-weight: 400; }
.summary .unserved { color: var(--refused); font-weight: 600; }
