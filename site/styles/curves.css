/* The chart of every handover time, which lines up with the rows above it. */
.scale, .chart { position: relative; height: 11rem; margin-block: 0.5rem 0.3rem; }
.scale span { position: absolute; right: 0; translate: 0 -50%; font-size: 0.72rem; color: var(--quiet); }

.chart {
  border-radius: 5px;

  svg { width: 100%; height: 100%; overflow: visible; }
  line, polyline { vector-effect: non-scaling-stroke; }
  line { stroke: var(--rule); }
  polyline { fill: none; stroke: var(--adult); stroke-width: 2.5; stroke-linejoin: round; }
  .needle { position: absolute; inset-block: 0; border-left: 1px dashed white; }

  .dot {
    position: absolute;
    width: 0.8rem;
    height: 0.8rem;
    translate: -50% -50%;
    border: 2px solid var(--panel);
    border-radius: 50%;
    background: var(--adult);
  }

  /* The slider's thumb is 16px wide, and its middle has to travel from 7:15 pm to 9 am. */
  input {
    position: absolute;
    top: 0;
    left: calc(100% / 56 - 8px);
    width: calc(100% * 55 / 56 + 16px);
    max-width: none;
    height: 100%;
    margin: 0;
    opacity: 0;
    cursor: ew-resize;
    touch-action: pan-y;
  }

  &:has(:focus-visible) { outline: 2px solid var(--ring); outline-offset: 3px; }
}

#curves {
  .aside { padding: 0; list-style: none; }
  .aside li { overflow: hidden; text-overflow: ellipsis; color: var(--adult); }
  .aside li::before { content: "━ "; }

  footer {
    display: flex;
    flex-wrap: wrap;
    align-items: center;
    gap: 0.5rem 1.25rem;
    margin-top: 0.5rem;
    padding: 0.65rem 0.9rem;
    border-radius: 10px;
    background: var(--track);
  }

  .segmented { flex-wrap: wrap; max-width: 100%; }
  .segmented button { max-width: 100%; overflow: hidden; }
  h3 { flex: 1 1 12rem; font-size: 0.95rem; font-weight: 600; }
  .gains { flex: 1 1 18rem; }
  .week-after { flex: 1 1 65%; }
}
