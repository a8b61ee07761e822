@import "stet/look";

/* Tailwind is only here for @variant and @apply. It would take the word "hidden" in the code for a class. */
@import "tailwindcss/utilities" layer(utilities);
@import "./layouts.css";
@source not inline("hidden");

@palette { color: #f0b454; gray: warm }

:root {
  --night: #07080a;
  --chalk: #f3ece0;
  --faint: #a69e92;
  --lamp: #f5c171;
  --line: #2a2724;
  --font-heading: "Iowan Old Style", "Palatino Linotype", Palatino, Georgia, "Liberation Serif", serif;
}

body { background: var(--night); color: var(--chalk); }

.pitch-coal { --pitch: #a593ff; }
.pitch-iron { --pitch: #ff8468; }
.pitch-copper { --pitch: #4fd6b4; }
.pitch-silver { --pitch: #c6d8ee; }
.pitch-gold { --pitch: #ffd257; }

/*
 * Takes an element out of sight and out of the layout, but leaves it for a screen reader. The look's
 * class sr-only can't be switched on by a query. The scripts know it by its clip-path, in the
 * function isUnseen of test/helpers/player.mjs.
 */
@utility unseen { position: absolute; clip-path: inset(50%); }

/* The button that starts a ride or carries one on is larger than the rest. */
.carry-on, .start .primary { min-height: 3rem; padding-inline: 2em; font-size: 1.05rem; }

/* A data table with this class keeps within its column. */
.flush { margin-inline: 0; }

/* These only mark buttons for focus.stet and the tests to find. */
.skip, .start-ride {}

.page {
  display: grid;
  grid-template: auto minmax(0, 1fr) / minmax(0, 1fr);
  gap: 12px;
  min-width: 300px;
  max-width: 1400px;
  height: 100dvh;
  min-height: 38rem;
  max-height: 62rem;
  margin: auto;
  padding: 12px 24px 22px;
  background: none;
}

.top { display: flex; flex-wrap: wrap; align-items: center; gap: 0 24px; }
.top h1 { margin: 0; font-size: 1.4rem; font-weight: 400; font-style: italic; white-space: nowrap; }

.ride { display: grid; grid-template-columns: minmax(0, 1fr) clamp(21rem, 36%, 30rem); gap: 24px; }
.panel { display: flex; flex-direction: column; gap: 10px; }
.panel .board { flex: 1; }

@media (prefers-reduced-motion: reduce) {
  .cage, .cage * { animation: none !important; transition: none !important; }
}

/* A deal fits the screen, and the other screens scroll. */
@variant stacked {
  .page { gap: 4px; height: auto; max-height: none; padding: 4px 8px 10px; }
  .top { gap: 0; }
  .top h1 { font-size: 1.1rem; }

  .ride { grid-template: max(37rem, 60dvh) auto / minmax(0, 1fr); gap: 16px; }
  .panel { gap: 6px; min-height: 25rem; }

  .page.playing { height: 100dvh; min-height: 38rem; }
  .playing .ride { grid-template-rows: minmax(14rem, 4fr) minmax(min-content, 5fr); gap: 4px; }
  .playing .panel { min-height: auto; }
}

/* A phone gives the board more of its height than a tablet does. */
@variant narrow {
  .playing .ride { grid-template-rows: minmax(14rem, 2fr) minmax(min-content, 3fr); }
}

/* A short phone gives up its margins. */
@variant short-phone {
  .page.playing { gap: 2px; min-height: 553px; padding-block: 0 5px; }
  .playing .ride { grid-template-rows: minmax(11.5rem, 2fr) minmax(min-content, 3fr); gap: 2px; }
  .playing .panel { gap: 4px; }
}

/* The depth takes the place of the title. */
@variant tiny-phone {
  :is(.playing, .over) .top { flex-wrap: nowrap; column-gap: 4px; }
  :is(.playing, .over) .top h1 { @apply unseen; }
}

@variant sideways {
  .page:is(.playing, .over) { gap: 2px; height: 100dvh; min-height: 20rem; padding: 0 10px 8px; }
  :is(.playing, .over) .top { flex-wrap: nowrap; gap: 0 12px; }
  :is(.playing, .over) .top h1 { font-size: 1.1rem; }

  /* The standings and the tables beside them each scroll by themselves. */
  .over .ride { grid-template: minmax(0, 1fr) / minmax(0, 4fr) minmax(16rem, 3fr); gap: 10px; }
  .over .ride > :last-child { display: block; overflow-y: auto; }

  .playing .ride { grid-template: minmax(0, 1fr) / minmax(0, 5fr) minmax(0, 6fr); gap: 10px; }
  .playing .panel { display: grid; grid-template: auto auto minmax(min-content, 1fr) / minmax(0, 1fr) 9rem; gap: 4px 8px; }
  .playing .hearing { grid-column: 1 / 3; }
  .playing .board { grid-row: 2 / 4; }
}

@variant narrow-sideways {
  :is(.playing, .over) .top h1 { @apply unseen; }
  .playing .panel { grid-template-columns: minmax(0, 1fr) 6.5rem; }
}
