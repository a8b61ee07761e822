.narrator {
  display: grid;
  align-content: center;
  min-height: 3.6em;
  text-align: center;
  font: clamp(1rem, 1.7vw, 1.4rem) / 1.25 var(--font-heading);
  color: var(--faint);
}

.narrator p { margin: 0; text-wrap: balance; }
.narrator.yours, .narrator .score, .narrator p:not(:only-child) { color: var(--chalk); }
.narrator p:is(.aside, .sum) { margin-top: 0.2em; font: 0.72em var(--font-sans); color: var(--lamp); }

.hearing { margin: 0; text-align: center; font: italic 1rem var(--font-heading); color: var(--faint); }

.tools { display: flex; gap: 8px; min-height: 2.5rem; }
.tools button { flex: 1 1 auto; padding: 0 0.4em; line-height: 1.1; white-space: normal; }

.tools [aria-pressed="true"] { border-color: var(--lamp); background: #f5c17130; color: var(--lamp); }

.hush { position: relative; min-width: min-content; overflow: hidden; }
.hush small { color: var(--lamp); white-space: nowrap; }
.hush:has(.time-left) { opacity: 1; }

.time-left {
  position: absolute;
  inset: 0;
  background: #f5c17144;
  transform-origin: left;
}

.moves { display: flex; gap: 8px; }
.moves button { flex: 1 1 0; min-height: 3rem; padding-inline: 0.4em; font-size: 1rem; }
.challenge:enabled { border-color: #e9785f; color: #ffb3a1; background: #2a1310; }
.challenge:enabled:hover { background: #421b15; }

@variant phone {
  .narrator { min-height: 3em; padding-inline: 6px; font-size: 0.95rem; line-height: 1.1; }
  .hearing { font-size: 0.85rem; }
  .tools { gap: 5px; }
  .tools button { gap: 0.3em; min-height: 2.5rem; font-size: 0.8rem; }
  .moves { gap: 5px; }
  .moves button { min-height: 2.5rem; font-size: 0.92rem; }
}

/* A practice's scorecard needs the room. A low cage has none for what it repeats. */
.narrator:has(.score) { min-height: 2em; }

@variant low-cage {
  .narrator:has(.score) { @apply unseen; }
}

/* On a phone that's on its side, the buttons stand in a column beside the board. */
@variant sideways {
  .tools, .moves { flex-direction: column; }
  .tools button, .moves button { flex: none; min-height: 2.75rem; white-space: normal; }
  .moves { justify-content: end; }
  .tools { min-height: auto; }
  .tools .hush { flex-wrap: wrap; align-content: center; row-gap: 0; }
}

@variant low-sideways {
  :global(.panel):has(.leave) :is(.tools, .moves) button { min-height: 2.25rem; padding-block: 0; }
}
