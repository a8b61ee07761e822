/* What's in the cage doesn't size it, so it has to scroll if the portraits can shrink no further. */
.cage {
  --light: 0.2;
  container-type: size;
  position: relative;
  isolation: isolate;
  display: grid;
  grid-template: minmax(min-content, 1fr) max-content max-content / minmax(0, 1fr);
  overflow: hidden auto;
  padding-bottom: 2.5%;
  border-radius: 14px;
  box-shadow: 0 0 0 1px var(--line);
}

.cage.lit { --light: 1; }

.shaft, .shaft > * { position: absolute; inset: 0; }
.shaft { grid-area: 1 / 1 / 2 / 2; z-index: -1; overflow: hidden; background: #08090c; }

/* The wall slides down by exactly one tile, and then starts again. */
.rock {
  top: -480px;
  background: url(/rock.svg) center top / 640px 480px;
  opacity: 0.24;
  animation: slide-by 4.5s linear infinite;
  transition: opacity 0.9s;
}

.lit .rock { opacity: 0.9; animation-play-state: paused; }

.glow {
  background: radial-gradient(75% 95% at 50% 12%, #ffbe6488, #c9701f2e 55%, transparent);
  opacity: 0;
  transition: opacity 0.9s;
}

.lit .glow { opacity: 1; }

.daylight { background: url(/pithead.svg) center top / cover; animation: dawn 1.8s ease-out; }

@keyframes dawn { from { opacity: 0; } }

.gloom {
  background:
    linear-gradient(transparent 52%, #07080ae0 84%, var(--night)),
    radial-gradient(120% 150% at 50% 45%, transparent 45%, #000c);
}

.bars.open { translate: 0 -100%; transition: translate 2s 0.6s ease-in; }

.bars {
  background:
    linear-gradient(transparent 8%, #050506 8% 11.5%, transparent 11.5%),
    linear-gradient(90deg, #050506 8%, #ffffff0d 8% 10%, transparent 10%) 4.6cqw 0 / 10cqw;
}

@keyframes slide-by { to { translate: 0 480px; } }

.rivals { display: grid; justify-items: center; }

.rival {
  grid-area: 1 / 1;
  display: flex;
  flex-direction: column;
  justify-content: end;
  align-items: center;
  gap: 1cqh;
  width: 32.5cqw;
  padding-top: 2.6rem;
  transition: translate 0.9s ease-in-out;
}

/* This is the part that shrinks when the cage is low. */
.bust { position: relative; flex: 1 1 0px; width: 100%; min-height: 0; max-height: 34cqw; margin-bottom: -2cqh; }

.bust.singing { --mouth: 1; }

.speech {
  position: absolute;
  bottom: 97%;
  left: 50%;
  translate: -50%;
  margin: 0;
  padding: 0.25em 0.8em;
  border-radius: 1em;
  background: var(--pitch, var(--chalk));
  color: var(--night);
  font: 600 clamp(0.8rem, 2.5cqw, 1.25rem) var(--font-heading);
  white-space: nowrap;
  animation: speak 0.25s ease-out;
}

.speech::after {
  content: "";
  position: absolute;
  top: calc(100% - 1px);
  left: calc(50% - 0.35em);
  width: 0.7em;
  height: 0.4em;
  background: inherit;
  clip-path: polygon(0 0, 100% 0, 50% 100%);
}

.speech.passed, .speech.thinking { background: #22232a; color: var(--faint); font-weight: 400; }

@keyframes speak { from { scale: 0.6; opacity: 0; } }

.nameplate {
  position: relative;
  display: flex;
  align-items: center;
  gap: 0.7em;
  margin: 0;
  padding: 0.15em 0.75em;
  border-radius: 1em;
  font-size: clamp(0.78rem, 2cqw, 1rem);
  transition: box-shadow 0.3s;
}

.nameplate b { font: 1.15em var(--font-heading); }
.nameplate.speaking { box-shadow: 0 0 0 1.5px var(--lamp), 0 0 18px #f5c17140; }

.reputation { margin: -0.8cqh 0 0; color: var(--faint); font: italic clamp(0.72rem, 1.9cqw, 1rem) / 1.15 var(--font-heading); text-align: center; }

.purse { display: flex; align-items: center; gap: 0.3em; color: var(--lamp); }

.purse::before {
  content: "";
  width: 0.85em;
  height: 0.85em;
  border-radius: 50%;
  background: radial-gradient(circle at 35% 30%, #f3c184, #a8622c);
  box-shadow: inset 0 0 0 1px #6d3c18;
}

.own-place { display: grid; justify-items: center; gap: 1.6cqh; }
.own-money { display: flex; align-items: center; gap: 1em; }
.pot { margin: 0; text-align: center; color: var(--faint); font-size: clamp(0.75rem, 1.8cqw, 0.9rem); }

/* A phone has your purse beside your hand, and the speech over the helmets. */
@variant phone {
  .rival { padding-top: 0.9rem; }
  .cage:has(:global(.scorecard)) .rival { padding-top: 0; }
  .bust { min-height: 0.7rem; max-height: 31cqw; margin-bottom: -0.7rem; }
  .bust:has(.speech) { min-height: 1.55rem; }
  .speech { bottom: calc(100% - 0.85rem); }
  .reputation { height: 2.3em; max-width: 8em; }
  .own-place { display: flex; justify-content: center; align-items: center; gap: 3cqw; padding-inline: 4px; }
  .own-money { flex-direction: column; gap: 0.2em; }
}

@variant low-cage {
  .cage:has(:global(.scorecard)) .bust { display: none; }
}

/* The standings name everyone, so a low cage can do without the rivals. */
@variant filled-by-standings {
  .cage:has(:global(.results)) .rival { display: none; }
}

@variant filled-by-ride-standings {
  .cage:has(:global(.results .start)) .rival { display: none; }
}
