/* Our week: its figures, its evenings and its cards. */
#week {
  container: week / inline-size;

  .headline { font-family: var(--font-heading); font-weight: 500; }
  .measures { display: grid; grid-template-columns: repeat(auto-fit, minmax(min(17rem, 100%), 1fr)); column-gap: 2rem; }
}

.evenings {
  margin: 0.9rem 0 0;
  padding: 0;

  table { width: 100%; table-layout: fixed; }
  th, td { padding: 0.45rem 0.4rem; }
  th { width: 8.4rem; overflow: hidden; text-overflow: ellipsis; }
  th:nth-child(1) { width: 6.8rem; }
  th:nth-child(3) { width: 9.2rem; }
  th:nth-child(4) { width: auto; }

  .marked { --row-background: var(--track); }
  .day { display: flex; flex-wrap: wrap; align-items: center; gap: 0.1rem 0.5rem; font-size: 1rem; }
  .badge { background: var(--feeding); color: var(--sky); font-weight: 600; }
  select { width: 100%; min-width: 0; text-overflow: ellipsis; }
  .shifts { margin: 0.15rem 0 0; font-size: 0.85rem; line-height: 1.3; white-space: normal; overflow-wrap: anywhere; }
  .whose { display: none; overflow: hidden; text-overflow: ellipsis; color: var(--adult); }
  .slept { font-size: 0.8rem; line-height: 1.35; color: var(--quiet); white-space: normal; }
  .slept b { font-size: 0.95rem; color: var(--adult); font-variant-numeric: tabular-nums; }
}

/* With no room for six columns, each evening is a card. */
@container week (width < 49rem) {
  .evenings {
    table, td, .whose { display: block; }
    thead { display: none; }
    tbody { display: grid; grid-template-columns: repeat(auto-fill, minmax(min(19rem, 100%), 1fr)); gap: 0.5rem; }

    tr {
      display: grid;
      grid-template-columns: repeat(2, minmax(0, 1fr));
      align-content: start;
      gap: 0.45rem 0.5rem;
      height: auto;
      padding: 0.6rem;
      border: 1px solid var(--rule);
      border-radius: 10px;
    }

    td { height: auto; padding: 0; border: 0; background: none; box-shadow: none; }
    td:has(.day, .shifts) { grid-column: 1 / -1; }
    .marked { border-color: var(--feeding); background: var(--track); }
    .shifts { font-size: 0.95rem; }
  }
}

#fairer-week {
  display: grid;
  grid-template-columns: repeat(auto-fill, minmax(min(19rem, 100%), 1fr));
  column-gap: 0.5rem;
  margin-top: 1.1rem;

  hgroup { grid-column: 1 / -1; }
  h3 { font-family: var(--font-heading); font-size: 1.3rem; font-weight: 500; }
}
