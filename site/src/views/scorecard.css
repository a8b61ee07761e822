/* The table has to fit in the cage with all four hands, so it's much tighter than usual. */
.scorecard { width: min(100% - 12px, 32rem); margin: 0 auto 1cqh; background: none; }
.scorecard :global(table) { width: 100%; min-width: 0; table-layout: fixed; background: none; }
.scorecard :global(tr) { --row-background: transparent; height: auto; }

.scorecard :global(:is(th, td)) {
  height: auto;
  min-width: 0;
  padding: 0 !important;
  border: 0;
  color: var(--chalk);
  font-size: min(clamp(0.75rem, 2.6cqh, 1rem), 3.3cqw);
  line-height: clamp(min(1.05rem, 7.5cqh), 3.4cqh, 1.6rem);
  text-align: center;
  white-space: nowrap;
}

.scorecard :global(th) { background: none; color: var(--faint); }
.scorecard span { color: var(--pitch); }
.scorecard :global(tbody tr:first-child td) { background: #f5c17124; font-weight: 700; }
