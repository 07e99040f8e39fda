dialog h2 { margin-bottom: 0.75rem; outline: none; }
dialog footer { display: flex; flex-wrap: wrap; gap: 0.4rem; }

/* A row's editor. */
.lane-editor form {
  display: grid;
  grid-template-columns: 1fr 1fr auto;
  align-items: end;
  gap: 0.6rem;
  padding: 0.75rem;
  border-radius: 10px;
  background: var(--panel);

  .brushes { grid-column: 1 / -1; }
  label, > button { align-self: end; margin: 0; }
}

.mark { display: grid; justify-items: start; gap: 0.3rem; margin-block: 0.75rem; }

.entries {
  padding: 0;
  list-style: none;

  li { display: flex; align-items: center; gap: 0.6rem; min-height: 2.1rem; margin: 0; }
  li + li { border-top: 1px solid var(--rule); }
  i { flex: none; width: 0.85rem; height: 0.85rem; border-radius: 4px; }
  span { flex: 1; }
  b:is(.first, .second) { color: var(--adult); }
}

/* The family's names and settling times. */
.family fieldset {
  display: grid;
  grid-template-columns: 1fr 1fr;
  align-items: end;
  gap: 0.75rem;
  min-width: 0;
  padding: 0 0 0 0.75rem;
  border: 0;
  border-left: 4px solid var(--adult);
  border-radius: 0;

  label { min-width: 0; margin: 0; }
}
