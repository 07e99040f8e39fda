/* A night has the baby along its top, and a thin line for each adult's sleep beneath. */
.night {
  margin-block: 3px;

  .track { height: 1.95rem; }
  .waking { top: 2px; height: 12px; border-radius: 3px 3px 0 0; }
  .care { top: 15px; height: 4px; background: var(--adult); border-radius: 0 0 2px 2px; }
  .sleep { height: 3px; border-radius: 2px; background: var(--adult); opacity: 0.36; }
  .sleep.first { bottom: 6px; }
  .sleep.second { bottom: 2px; }
  .sleep.longest { opacity: 0.9; }
  .remark { top: 2px; left: 0.6rem; font-size: 0.72rem; color: var(--quiet); }
  .figure { display: inline-block; width: 50%; color: var(--adult); font-variant-numeric: tabular-nums; }
}

.nights .heading { padding-inline-start: 0.3rem; font-size: 0.72rem; white-space: nowrap; }
#duty { scroll-margin-top: 10rem; }

.awake { background: var(--awake); }
.feeding { background: var(--feeding); }

.night .uncovered, .key-uncovered {
  border: 2px solid var(--uncovered);
  border-radius: 3px;
  background: repeating-linear-gradient(135deg, var(--uncovered) 0 2px, transparent 2px 5px);
}

.night .uncovered { top: 1px; height: 18px; }

.night.unrecorded {
  .track { background-color: transparent; outline: 1px dashed #454c80; outline-offset: -1px; }
  .remark { top: 50%; translate: 0 -50%; }
}

.night.unfinished {
  .remark { top: auto; bottom: 0; line-height: 1; color: var(--foreground); }
  .aside button { width: 100%; height: 1.9rem; min-height: 0; padding: 0; font-size: 0.68rem; line-height: 1.1; white-space: normal; }
}

/* With no column for it, the button goes under the track. */
@media (width < 46rem) {
  .night.unfinished {
    position: relative;
    padding-bottom: 2.6rem;

    .aside { display: block; position: absolute; right: 0; bottom: 0.15rem; }
    .aside button { height: 2.3rem; padding-inline: 0.8rem; font-size: 0.78rem; }
  }
}

.legend {
  display: flex;
  flex-wrap: wrap;
  gap: 0.2rem 1.1rem;
  margin: 0.7rem 0 0;
  padding: 0;
  list-style: none;
  font-size: 0.76rem;
  color: var(--quiet);

  li { display: flex; align-items: center; gap: 0.4rem; margin: 0; }
  i { width: 0.9rem; height: 0.9rem; }
  .key-care { border-radius: 3px; border-bottom: 4px solid var(--adult); background: var(--awake); }
  .key-sleep { width: 1.3rem; height: 3px; border-radius: 2px; background: var(--adult); }
}
