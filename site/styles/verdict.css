/* The comparison, which stays beside the rows where there's room. */
#verdict h2, #week .headline { font-size: 1.5rem; line-height: 1.2; overflow-wrap: anywhere; }

#verdict, #week {
  .routine { margin: 0 0 0.2rem; font-size: 0.7rem; letter-spacing: 0.08em; text-transform: uppercase; color: var(--quiet); }
  .steps { margin-block: 0.7rem; font-size: 0.9rem; }
  .basis { margin: 0.35rem 0 0; font-size: 0.82rem; color: var(--quiet); }
}

.bars {
  margin-top: 0.7rem;

  h3 { font-size: 0.8rem; font-weight: 600; }
  > div { display: grid; grid-template-columns: 3.6rem 1fr 4.2rem; align-items: center; gap: 0.5rem; }
  span { overflow: hidden; text-overflow: ellipsis; white-space: nowrap; font-size: 0.85rem; }
  b { color: var(--adult); text-align: end; font-variant-numeric: tabular-nums; white-space: nowrap; }
  .bar { height: 0.7rem; border-radius: 1rem; background: var(--track); }
  i { display: block; height: 100%; border-radius: inherit; background: var(--adult); }
}

@media (prefers-reduced-motion: no-preference) {
  .bars i { transition: width 0.4s; }
}

.shortfall {
  display: flex;
  gap: 0.5rem;
  margin: 0.8rem 0 0;
  padding: 0.5rem 0.65rem;
  border-radius: 8px;
  background: #ff5d7a1a;
  font-size: 0.8rem;

  svg { flex: none; margin-top: 0.15rem; color: var(--uncovered); }
}

.weekly {
  display: grid;
  margin-top: 0.8rem;
  padding-top: 0.7rem;
  border-top: 1px solid var(--rule);
  border-radius: 0;
  color: inherit;
  text-decoration: none;

  b { font-size: 0.95rem; font-weight: 600; text-decoration: underline dotted #6b72ad; text-underline-offset: 4px; }
}

.glance {
  position: sticky;
  z-index: 3;
  bottom: 0.5rem;
  display: flex;
  align-items: center;
  gap: 0.5rem;
  justify-self: center;
  padding: 0.25rem 0.4rem;
  border: 1px solid #596099;
  border-radius: 1.6rem;
  background: var(--sky);
  box-shadow: 0 4px 18px #000a;

  a { margin-inline-start: 0.7rem; font-size: 0.85rem; line-height: 1.25; text-decoration: none; }
  small { display: block; font-size: 0.68rem; }
  em { font-style: normal; color: var(--warning-text); }
  span { margin-inline-end: 0.7rem; color: var(--adult); }
}

/* A control that Tab reaches is scrolled clear of it. */
@media (width < 70rem) {
  html { scroll-padding-bottom: 6rem; }
}

@media (width >= 70rem) {
  .glance { display: none; }
}
