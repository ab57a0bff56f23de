.editor, .day { display: grid; grid-template-columns: minmax(0, 1fr); align-items: start; gap: 1rem; padding: 0; }

.day-list { display: grid; gap: 2px; margin: 0; border: 0; box-shadow: none; }
.day-list :global([role="tab"]) { justify-content: space-between; min-width: 0; margin: 0; padding: 0.5rem 0.7rem; border: 0; border-radius: 8px; box-shadow: none; }
.day-list :global([role="tab"])::after { display: none; }
.day-list :global([aria-selected="true"]) { background: var(--selected); }
.day-list b { overflow: hidden; text-overflow: ellipsis; }

.title { display: flex; align-items: end; justify-content: space-between; gap: 1rem; }
.title :global(label) { flex: 0 1 20rem; min-width: 0; }

@media (width >= 52rem) {
  .editor { grid-template-columns: 17rem minmax(0, 1fr); }
}
