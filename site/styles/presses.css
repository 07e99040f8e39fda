/* Which presses reach a row. src/presses.stet says what they do there. */
.track {
  cursor: crosshair;
  user-select: none;

  /* A press goes through whatever is drawn on it, and its rounded corners take paint too. */
  > span { pointer-events: none; }
  &::before { content: ""; position: absolute; inset: 0; }
}

/* A finger paints along a row, and scrolls across it. At a row's edge, the browser goes by the rule
   of any button that's near. */
.track, :is(.nights, .plan, .glance, .toast) :is(button, a) { touch-action: pan-y pinch-zoom; }

/* The clear margin round the toasts would take the presses that are meant for a row. */
.toasts { pointer-events: none; }
.toast { pointer-events: auto; }
