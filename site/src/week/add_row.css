form { display: flex; flex-flow: row wrap; align-items: end; gap: 0.5rem 0.75rem; }
label { flex: 0 1 20rem; min-width: 0; }
button { align-self: end; }
.hint { padding-bottom: 0.5rem; }

@media print {
  form { display: none; }
}
