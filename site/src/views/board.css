.board {
  display: grid;
  grid-template-columns: repeat(5, minmax(0, 1fr));
  gap: clamp(4px, 0.7vw, 8px);
  min-height: 0;
}

.ladder { container-type: inline-size; display: grid; grid-template-rows: 1fr auto; gap: 6px; }
.ladder:has(.zero) { grid-template-rows: 8fr 1fr auto; gap: 3px; }

.rungs {
  position: relative;
  display: flex;
  flex-direction: column-reverse;
  border-radius: 10px;
  overflow: hidden;
  background: color-mix(in srgb, var(--pitch) 6%, var(--night));
  box-shadow: inset 0 0 0 1px color-mix(in srgb, var(--pitch) 16%, transparent);
}

.rung {
  position: relative;
  flex: 1 1 0;
  display: flex;
  align-items: center;
  justify-content: center;
  gap: min(0.35em, 7cqw);
  min-height: 1.7rem;
  padding: 0;
  border-radius: 0;
  border-top: 1px solid color-mix(in srgb, var(--pitch) 14%, transparent);
  color: var(--pitch);
  font: 1.15rem var(--font-heading);
  text-shadow: 0 0 5px var(--night), 0 0 2px var(--night);
  outline-offset: -3px;
  transition: background-color 0.2s, color 0.2s;
}

.rung:last-child { border-top: 0; }
.zero { border: 1px solid color-mix(in srgb, var(--pitch) 16%, transparent); border-radius: 8px; }
.rung:enabled:hover { background: color-mix(in srgb, var(--pitch) 20%, transparent); }
.rung:disabled { opacity: 1; color: #77716a; background: #07080a40; }

.claimant { font: 600 min(0.72rem, 25cqw) var(--font-sans); color: var(--faint); }

.rung.standing { color: var(--chalk); box-shadow: inset 0 0 0 2px var(--chalk); border-radius: 8px; }
.standing .claimant { color: inherit; }

/* At a showdown, each card that's sung fills a rung of its ladder. */
.rung.counted { background: color-mix(in srgb, var(--pitch) 22%, var(--night)); color: var(--pitch); }
.rung.counted.at-issue { background: var(--pitch); color: var(--night); text-shadow: none; }
.counted .claimant { color: inherit; }

.rung[aria-pressed="true"]:enabled {
  background: var(--pitch);
  color: var(--night);
  text-shadow: none;
  border-radius: 8px;
  outline-color: var(--night);
}

.attended .rungs { box-shadow: inset 0 0 0 1px var(--pitch), 0 0 22px color-mix(in srgb, var(--pitch) 35%, transparent); }

.foot {
  display: grid;
  justify-items: center;
  gap: 0;
  padding: 0.35em 0;
  border: 1px solid color-mix(in srgb, var(--pitch) 45%, transparent);
  border-radius: 10px;
  color: var(--pitch);
  font: 0.95rem/1.1 var(--font-heading);
  transition: background-color 0.2s, color 0.2s;
}

.foot:disabled { opacity: 1; border-color: transparent; }
.foot:enabled:hover { background: color-mix(in srgb, var(--pitch) 20%, transparent); }
.foot[aria-pressed="true"]:enabled { background: var(--pitch); color: var(--night); }

/* The numbers have to stay readable against a flame, and a flame has to show through the count. */
.rungs:has(:global(.flame)) .rung:enabled:not([aria-pressed="true"]) { color: var(--chalk); }
.rungs:has(:global(.flame)) .rung:disabled:not(.standing) { background: #07080a66; color: #b5aea4; }
.rungs:has(:global(.flame)) .claimant { color: var(--chalk); }

.rungs:has(:global(.flame)) .rung.counted:not([aria-pressed="true"]) {
  background: color-mix(in srgb, var(--pitch) 14%, transparent);
  box-shadow: inset 4px 0 var(--pitch), inset -4px 0 var(--pitch);
  text-shadow: 0 0 5px var(--night), 0 0 2px var(--night);
}

.rungs:has(:global(.flame)) .rung.counted.standing:not([aria-pressed="true"]) {
  box-shadow: inset 0 0 0 2px var(--chalk), inset 5px 0 var(--pitch), inset -5px 0 var(--pitch);
}

@variant phone {
  .ladder { gap: 4px; }
  .rung { min-height: 1.2rem; font-size: 1rem; line-height: 1; }
  .foot { min-height: 2.3rem; padding: 0.15em 0; font-size: min(0.8rem, 30cqw); }
}

@variant short-phone {
  .ladder, .ladder:has(.zero) { gap: 2px; }
  .foot { min-height: 2rem; padding: 0; }
  .foot :global(.ripple) { width: 2em; }
}
