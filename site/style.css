@import "stet/look";

@palette { color: #f0b454; gray: warm }

:root {
  --night: #07080a;
  --chalk: #f3ece0;
  --faint: #a69e92;
  --lamp: #f5c171;
  --line: #2a2724;
  --font-heading: "Iowan Old Style", "Palatino Linotype", Palatino, Georgia, "Liberation Serif", serif;
}

body { background: var(--night); color: var(--chalk); }

.pitch-coal { --pitch: #a593ff; }
.pitch-iron { --pitch: #ff8468; }
.pitch-copper { --pitch: #4fd6b4; }
.pitch-silver { --pitch: #c6d8ee; }
.pitch-gold { --pitch: #ffd257; }

.page {
  display: grid;
  grid-template: auto minmax(0, 1fr) / minmax(0, 1fr);
  gap: 12px;
  max-width: 1400px;
  height: 100dvh;
  min-height: 38rem;
  max-height: 62rem;
  margin: auto;
  padding: 12px 24px 22px;
  background: none;
}

.top { display: flex; align-items: center; gap: 24px; }
.top h1 { margin: 0; font-size: 1.4rem; font-weight: 400; font-style: italic; white-space: nowrap; }

.ride { display: grid; grid-template-columns: minmax(0, 1fr) clamp(21rem, 36%, 30rem); gap: 24px; }
.panel { display: flex; flex-direction: column; gap: 10px; }
.panel .board { flex: 1; }
