@import "stet/look";

@palette { color: #f0b454; gray: warm }

:root {
  --night: #07080a;
  --chalk: #f3ece0;
  --faint: #a69e92;
  --lamp: #f5c171;
  --line: #2a2724;
  --font-heading: "Iowan Old Style", "Palatino Linotype", Palatino, Georgia, "Liberation Serif", serif;
}

body { background: var(--night); color: var(--chalk); }

.pitch-coal { --pitch: #a593ff; }
.pitch-iron { --pitch: #ff8468; }
.pitch-copper { --pitch: #4fd6b4; }
.pitch-silver { --pitch: #c6d8ee; }
.pitch-gold { --pitch: #ffd257; }

.page {
  display: grid;
  grid-template: auto minmax(0, 1fr) / minmax(0, 1fr);
  gap: 12px;
  min-width: 300px;
  max-width: 1400px;
  height: 100dvh;
  min-height: 38rem;
  max-height: 62rem;
  margin: auto;
  padding: 12px 24px 22px;
  background: none;
}

.top { display: flex; flex-wrap: wrap; align-items: center; gap: 0 24px; }
.top h1 { margin: 0; font-size: 1.4rem; font-weight: 400; font-style: italic; white-space: nowrap; }

.ride { display: grid; grid-template-columns: minmax(0, 1fr) clamp(21rem, 36%, 30rem); gap: 24px; }
.panel { display: flex; flex-direction: column; gap: 10px; }
.panel .board { flex: 1; }

@media (prefers-reduced-motion: reduce) {
  .cage, .cage * { animation: none !important; transition: none !important; }
}

/* On a phone, or a tall tablet that's upright, a round fits the screen and the other screens scroll. */
@media (max-width: 760px), (max-width: 1100px) and (min-height: 900px) and (orientation: portrait) {
  .page { gap: 4px; height: auto; max-height: none; padding: 4px 8px 10px; }
  .top { gap: 0; }
  .top h1 { font-size: 1.1rem; }

  .ride { grid-template: max(37rem, 60dvh) auto / minmax(0, 1fr); gap: 16px; }
  .panel { gap: 6px; min-height: 25rem; }

  .page.playing { height: 100dvh; min-height: 38rem; }
  .playing .ride { grid-template-rows: minmax(14rem, 4fr) minmax(min-content, 5fr); gap: 4px; }
  .playing .panel { min-height: auto; }
}

/* A phone gives the board more of its height than a tablet does. */
@media (max-width: 760px) {
  .playing .ride { grid-template-rows: minmax(14rem, 2fr) minmax(min-content, 3fr); }
}

/* A short phone gives up its margins. */
@media (max-width: 760px) and (max-height: 639px) {
  .page.playing { gap: 2px; min-height: 553px; padding-block: 0 5px; }
  .playing .ride { grid-template-rows: minmax(11.5rem, 2fr) minmax(min-content, 3fr); gap: 2px; }
  .playing .panel { gap: 4px; }
}

/* One that's short or narrow has the depth in place of the title. */
@media (max-width: 567px) and (max-height: 639px), (max-width: 359px) {
  :is(.playing, .over) .top { flex-wrap: nowrap; column-gap: 4px; }
  :is(.playing, .over) .top h1 { position: absolute; clip-path: inset(50%); }
}

/* A phone that's on its side has the cage, the board and the buttons in a row, if there's room. */
@media (min-width: 568px) and (max-height: 607px) {
  .page:is(.playing, .over) { gap: 2px; height: 100dvh; min-height: 20rem; padding: 0 10px 8px; }
  :is(.playing, .over) .top { flex-wrap: nowrap; gap: 0 12px; }
  :is(.playing, .over) .top h1 { font-size: 1.1rem; }

  /* The standings and the tables beside them each scroll by themselves. */
  .over .ride { grid-template: minmax(0, 1fr) / minmax(0, 4fr) minmax(16rem, 3fr); gap: 10px; }
  .over .ride > :last-child { display: block; overflow-y: auto; }

  .playing .ride { grid-template: minmax(0, 1fr) / minmax(0, 5fr) minmax(0, 6fr); gap: 10px; }
  .playing .panel { display: grid; grid-template: auto auto minmax(min-content, 1fr) / minmax(0, 1fr) 9rem; gap: 4px 8px; }
  .playing .hearing { grid-column: 1 / 3; }
  .playing .board { grid-row: 2 / 4; }
}

/* The narrowest of those has no room for the title, or for wide buttons. */
@media (568px <= width <= 800px) and (max-height: 607px) {
  :is(.playing, .over) .top h1 { position: absolute; clip-path: inset(50%); }
  .playing .panel { grid-template-columns: minmax(0, 1fr) 6.5rem; }
}
