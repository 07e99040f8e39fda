/* The brushes, and what shows under the pointer. */
.brushes {
  display: flex;
  flex-wrap: wrap;
  gap: 0.25rem;

  button {
    display: flex;
    align-items: center;
    gap: 0.4rem;
    width: auto;
    max-width: 100%;
    padding: 0.25rem 0.7rem 0.25rem 0.5rem;
    border: 1px solid var(--rule);
    border-radius: 1rem;
    font-size: 0.8rem;
    color: var(--quiet);
  }

  button:hover { background: var(--track); }
  button[aria-pressed="true"] { border-color: var(--feeding); background: var(--rule); color: white; }
  i { flex: none; width: 0.85rem; height: 0.85rem; border-radius: 4px; }
  .in-bed { --adult: white; }
}

i.blank, i.away { border: 1px solid #6b72ad; }

.wet, .nib { inset-block: 0; border-radius: 4px; outline: 2px solid white; }
.wet:is(.blank, .nobody) { background: #1e2346d9; }
.nib { outline-width: 1px; background: #ffffff22; }

.readout {
  z-index: 2;
  bottom: calc(100% + 6px);
  padding: 0.1rem 0.5rem;
  border-radius: 6px;
  background: white;
  color: var(--sky);
  font-size: 0.78rem;
  font-weight: 600;
  white-space: nowrap;
}

@media (pointer: coarse) {
  .brushes button { min-height: 2.3rem; }
  .readout { bottom: calc(100% + 1.4rem); }
}
