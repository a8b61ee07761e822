.results { display: grid; justify-items: center; gap: 1rem; padding: 1rem 1rem 0; text-align: center; }
.results h2 { margin: 0; font: clamp(1.4rem, 4.6cqw, 2.4rem) / 1.1 var(--font-heading); outline: none; }

.standings { display: flex; gap: 8px; width: min(100%, 34rem); margin: 0; padding: 0; list-style: none; }
.standings li { flex: 1; display: grid; margin: 0; padding: 0.5em 0; border: 1px solid var(--line); border-radius: 10px; }
.standings .first { border-color: var(--lamp); background: #f5c1711a; }
.standings small { color: var(--faint); }
.standings b { font: 1.3rem var(--font-heading); }
.standings span { color: var(--lamp); }

.logbook { container-type: inline-size; display: flex; flex-direction: column; justify-content: center; gap: 1rem; min-width: 0; }
.logbook h2 { margin: 0; font: italic 1.25rem var(--font-heading); text-align: center; }
.logbook :global(table) { min-width: 0; }
.logbook :global(:is(td, th)) { min-width: 0; padding-inline: 0.5em; white-space: normal; }
.logbook :global(td:first-child) { white-space: nowrap; }

@variant narrow-logbook {
  .logbook :global(:is(td, th)) { padding-inline: 0.4em; font-size: 0.875rem; }
}

@variant narrowest-logbook {
  .flush { padding-inline: 0 4px; }
  .logbook :global(:is(td, th)) { padding-inline: 0.25em; font-size: 0.8rem; }

  /* The claims get any room that's spare, so they're the last to wrap. */
  .logbook :global(td:nth-child(2)) { width: 100%; }
}

.record { display: flex; justify-content: space-evenly; margin: 0; text-align: center; }
.record div { display: block; }
.record dt { color: var(--faint); font-size: 0.85rem; }
.record dd { margin: 0; color: var(--lamp); font: 1.8rem var(--font-heading); }

@variant sideways {
  .results { gap: 0.5rem; padding: 0.3rem 0.5rem 0; }
  .standings li { padding: 0.15em 0; }
  .standings b { font-size: 1.1rem; }
}

@variant narrowest-cage {
  .standings { gap: 4px; font-size: 0.8rem; }
}

@variant cramped-cage {
  .results { gap: 4px; }
  .results h2 { font-size: 1.1rem; }
  .standings { line-height: 1.15; }
}
