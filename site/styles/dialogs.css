dialog h2 { margin-bottom: 0.75rem; outline: none; }
dialog footer { display: flex; flex-wrap: wrap; gap: 0.4rem; }

/* A row's editor. Here and below, a field goes on a new line rather than cut off its choice. */
.lane-editor form {
  display: flex;
  flex-flow: row wrap;
  align-items: end;
  gap: 0.6rem;
  padding: 0.75rem;
  border-radius: 10px;
  background: var(--panel);

  .brushes { flex-basis: 100%; }
  label { flex: 1 1 7.25rem; min-width: max-content; }
  > button { margin-inline-start: auto; }
  label, > button { align-self: end; margin-block: 0; }
}

.mark { display: grid; justify-items: start; gap: 0.3rem; margin-block: 0.75rem; }
.mark .segmented { flex-wrap: wrap; }

.entries {
  padding: 0;
  list-style: none;

  li { display: flex; align-items: center; gap: 0.6rem; min-height: 2.1rem; margin: 0; }
  li + li { border-top: 1px solid var(--rule); }
  i { flex: none; width: 0.85rem; height: 0.85rem; border-radius: 4px; }
  span { flex: 1; }
  b:is(.first, .second) { color: var(--adult); }
}

/* The family's names and settling times. */
.family fieldset {
  display: flex;
  flex-flow: row wrap;
  align-items: end;
  gap: 0.75rem;
  min-width: 0;
  padding: 0 0 0 0.75rem;
  border: 0;
  border-left: 4px solid var(--adult);
  border-radius: 0;

  label { flex: 1 1 8.5rem; min-width: 0; margin: 0; }
}
