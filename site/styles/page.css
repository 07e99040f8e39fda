/* The frame of the page, and what its panels have in common. */
html { background: var(--sky); }

body {
  background: radial-gradient(70rem 26rem at 12% -8rem, #2b2d6b, transparent) no-repeat var(--sky);
}

.page {
  max-width: 92rem;
  margin-inline: auto;
  padding: 1.25rem clamp(0.5rem, 2vw, 1.75rem) 3rem;
  background: none;
  overflow-wrap: anywhere;
}

.masthead {
  display: flex;
  flex-wrap: wrap;
  align-items: center;
  gap: 0.75rem 0.9rem;
  margin-bottom: 1rem;

  > svg { width: 2.4rem; height: 2.4rem; color: var(--feeding); stroke-width: 1.4; }
  hgroup { flex: 1 1 16rem; }
  h1 { font-size: clamp(1.45rem, 3vw, 1.9rem); font-weight: 500; }
}

h2, h3 { margin: 0; }
h2 { font-family: var(--font-heading); font-size: 1.3rem; font-weight: 500; }
hgroup p, small { color: var(--quiet); }
hgroup p { margin: 0; font-size: 0.875rem; }

/* The look draws no ring on what takes over the focus from a button, and fades a dimmed button's. */
:is(#nights-title, #fairer-week-title, .entries):focus-visible { outline: 2px solid var(--ring); outline-offset: 3px; }
#advice:focus-visible { outline: 2px solid var(--ring); outline-offset: -2px; }
[aria-disabled="true"]:focus-visible { opacity: 1; color: var(--input); }

main section {
  padding: 1rem clamp(0.6rem, 1.6vw, 1.25rem);
  border: 1px solid var(--rule);
  border-radius: 14px;
  background: var(--panel);

  > header {
    display: flex;
    flex-wrap: wrap;
    align-items: center;
    justify-content: space-between;
    gap: 0.5rem 1rem;
    margin-bottom: 0.6rem;
  }
}

main, .board, .findings { display: grid; grid-template-columns: minmax(0, 1fr); gap: 0.75rem; }

@media (width >= 70rem) {
  main { grid-template-columns: minmax(0, 1fr) 23rem; align-items: start; }

  .findings {
    position: sticky;
    top: 0.75rem;
    grid-area: 1 / 2 / span 2;
    max-height: calc(100dvh - 1.5rem);
    overflow-y: auto;
    scrollbar-width: thin;
  }
}

.toolbar { display: flex; align-items: center; gap: 0.25rem; margin-inline-start: auto; }

.banner {
  display: flex;
  flex-wrap: wrap;
  align-items: center;
  justify-content: space-between;
  gap: 0.5rem 1rem;
  margin-bottom: 0.75rem;
  padding: 0.5rem 0.6rem 0.5rem clamp(0.6rem, 1.6vw, 1.25rem);
  border-radius: 14px;
  background: #8d8cf026;

  p { margin: 0; font-size: 0.9rem; }
}

.page > .alert { margin-bottom: 0.75rem; }

.keeping {
  display: flex;
  flex-wrap: wrap;
  align-items: center;
  gap: 0.25rem;
  margin-top: 1rem;

  p { flex: 1 1 20rem; margin: 0 0.6rem; font-size: 0.85rem; color: var(--quiet); }
}

/* The rows are drawn with backgrounds, which a printer would otherwise leave out. */
@media print {
  .page { color: white; print-color-adjust: exact; background: var(--sky); --foreground: white; }
  .page :is(.toolbar, .brushes, .banner, .glance, .keeping) { display: none; }
}

/* A high-contrast theme would drop them too. So the drawings keep their colors, on a dark ground. */
@media (forced-colors: active) {
  .page :is(.track, .strip, .chart, .bar, i, .figure, #curves .aside li) { forced-color-adjust: none; }
  .page :is(.track, .night.unrecorded .track, .chart, .figure, #curves .aside li) { background-color: var(--track); }
  .page .track { color: var(--foreground); }
  .page i { outline: 1px solid CanvasText; }
}
