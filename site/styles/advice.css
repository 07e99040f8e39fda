/* The suggestions, and the figures that go with a trial. */
#advice {
  .segmented { display: flex; width: 100%; }
  .segmented button { flex: 1; }
  .remark { margin: 0; font-size: 0.85rem; color: var(--quiet); }
}

.suggestion, .week-card {
  display: grid;
  gap: 0.45rem;
  margin-top: 0.6rem;
  padding: 0.65rem 0.75rem;
  border-radius: 10px;
  background: var(--track);

  header { display: flex; align-items: center; justify-content: space-between; gap: 0.5rem; }
  h3, h4 { margin: 0; font-size: 0.9rem; font-weight: 600; overflow-wrap: anywhere; }
  button { flex: none; }
}

.gains {
  display: grid;
  gap: 0.1rem;
  font-size: 0.78rem;
  color: var(--quiet);

  dl { display: grid; grid-template-columns: 3rem 1.2fr 1fr; gap: 0.4rem; margin: 0; }
  dt { overflow: hidden; text-overflow: ellipsis; white-space: nowrap; color: var(--adult); font-size: inherit; }
  dd { margin: 0; }
  b { color: var(--foreground); }
  small { display: block; color: var(--adult); font-size: 0.74rem; }
}

.week-after {
  display: flex;
  flex-wrap: wrap;
  gap: 0.1rem 0.5rem;
  margin: 0;
  font-size: 0.78rem;
  color: var(--quiet);

  :is(.first, .second) { color: var(--adult); font-weight: 600; }
  strong { display: flex; flex-basis: 100%; align-items: center; gap: 0.35rem; font-size: 0.85rem; color: var(--warning-text); }
}
