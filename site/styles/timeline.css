/* Every row has a name, a track and some figures, in the same three columns. */
.line {
  display: grid;
  grid-template-columns: 4.6rem minmax(0, 1fr) 7.4rem;
  align-items: center;
  column-gap: 0.6rem;

  .name {
    display: block;
    height: 1.9rem;
    min-height: 0;
    padding: 0 0.3rem;
    overflow: hidden;
    border-radius: 5px;
    color: var(--quiet);
    font-size: 0.82rem;
    text-align: start;
    text-overflow: ellipsis;
    text-decoration: underline dotted #6b72ad;
    text-underline-offset: 4px;
    white-space: nowrap;
  }

  .name:hover { background: var(--rule); }
  .name b { color: var(--foreground); font-weight: 600; }
  .aside { font-size: 0.78rem; text-align: end; white-space: nowrap; }
}

.hours {
  position: relative;
  container-type: inline-size;
  height: 1.2rem;
  font-size: 0.68rem;
  color: var(--quiet);

  span { position: absolute; translate: -50%; white-space: nowrap; }
}

@container (width < 35rem) {
  .hours span:not(:nth-child(3n)) { display: none; }
}

.track {
  position: relative;
  height: 2rem;
  border-radius: 5px;
  background: linear-gradient(to right, #ffffff12 1px, transparent 0) 0 0 / calc(100% / 14) var(--track);

  > span { position: absolute; }
}

@media (width < 46rem) {
  .line { grid-template-columns: 3.3rem minmax(0, 1fr); column-gap: 0.25rem; }
  .line .name { padding: 0; font-size: 0.72rem; }
  .line .aside { display: none; }
  .hours span:last-child { translate: -100%; }
}
