/* Our week: its figures, its evenings and its cards. */
.evenings {
  /* These only count where the table is narrow, and each of its rows is a card. */
  tbody tr { padding-inline: 0.6rem; }
  td { flex: 1 1 40%; min-width: 0; }
  td:has(.day, .shifts) { flex-basis: 100%; }

  .marked { --row-background: var(--track); box-shadow: inset 3px 0 var(--feeding); }
  .day { display: flex; flex-wrap: wrap; align-items: center; gap: 0.1rem 0.5rem; font-size: 1rem; }
  .badge { background: var(--feeding); color: var(--sky); font-weight: 600; }
  select { width: 100%; min-width: 7.6rem; max-width: 12rem; text-overflow: ellipsis; }
  .strip { min-width: 9rem; }
  .shifts { margin: 0.15rem 0 0; font-size: 0.85rem; line-height: 1.3; white-space: normal; }
}
