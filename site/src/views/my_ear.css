.ear-dialog { width: min(46rem, 100vw - 24px); max-width: none; text-align: start; }

.my-ear { display: grid; align-content: center; gap: 0.6rem; min-width: 0; }
.my-ear header { display: flex; flex-wrap: wrap; align-items: center; gap: 8px; }
.my-ear h2 { flex: 1; margin: 0; font: italic 1.4rem var(--font-heading); white-space: nowrap; }
.my-ear h3 { margin: 0; color: var(--lamp); font: 1.1rem var(--font-heading); }
.my-ear p { margin: 0; }

.tallies { display: grid; grid-template-columns: repeat(auto-fit, minmax(min(17rem, 100%), 1fr)); gap: 1rem 2rem; }
.tally { min-width: 0; }
.tally :global(table) { width: 100%; min-width: 0; }
.tally :global(tr) { height: auto; }
.tally :global(:is(th, td)) { height: auto; min-width: 0; padding: 0.3em 0.5em; white-space: normal; }
