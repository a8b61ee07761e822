.help { width: min(52rem, 100vw - 24px); max-width: none; }
.help header { display: flex; justify-content: space-between; align-items: center; }
.help h2 { margin: 0; font: italic 1.6rem var(--font-heading); }
.help h3 { margin: 0.6em 0 0.4em; color: var(--lamp); font: 1.2rem var(--font-heading); }
.help p { margin: 0 0 0.6em; color: #cfc7ba; }
.help b { color: white; }

.parts { display: grid; grid-template-columns: repeat(auto-fit, minmax(min(18rem, 100%), 1fr)); gap: 0 2.5rem; }
.keys { display: block; columns: 2; column-gap: 2.5rem; }
.keys :global(div) { break-inside: avoid; padding-block: 0.2em; }
