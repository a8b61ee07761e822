.start { display: flex; flex-wrap: wrap; justify-content: center; align-items: center; gap: 12px 28px; }
.crew { display: flex; align-items: center; gap: 0.7em; color: var(--faint); }

.practice-start { display: flex; flex-wrap: wrap; justify-content: center; gap: 8px; }
.practice-start select { width: auto; }

/* The label is set in a line, which divides the practice from the ride above it. */
.practice-start label { display: flex; align-items: center; gap: 0.8em; width: 100%; margin: 0; color: var(--faint); font-size: 0.9rem; font-weight: 400; line-height: 1.1; }
.practice-start label::before, .practice-start label::after { content: ""; flex: 1; border-top: 1px solid; opacity: 0.35; }

@variant cramped-cage {
  .start, .practice-start { gap: 4px; }
}

@variant narrowest-cage {
  .crew { font-size: 0.85rem; }
  .crew button { padding-inline: 0.5em; font-size: 0.9rem; }
}

@variant narrower-cage {
  .practice-start { display: grid; grid-template-columns: auto auto; }
  .practice-start :is(label, select) { grid-column: 1 / 3; }
}
