.hand { display: flex; justify-content: center; gap: 0.5cqw; margin: 0; padding: 0; list-style: none; }

.playing-card {
  --width: min(5.6cqw, 9cqh);
  display: grid;
  place-content: center;
  justify-items: center;
  gap: 0.3em;
  width: var(--width);
  height: calc(var(--width) * 1.42);
  margin: 0;
  border-radius: calc(var(--width) * 0.12);
  font: calc(var(--width) * 0.26) var(--font-heading);
}

.own { gap: 1cqw; }
.own .playing-card { --width: min(10cqw, 12cqh); font-size: calc(var(--width) * 0.24); }

.back {
  background: repeating-linear-gradient(45deg, #191a1e 0 3px, #0e0f12 3px 6px);
  box-shadow: inset 0 0 0 1px #34353b;
}

.face {
  color: var(--pitch);
  background: linear-gradient(color-mix(in srgb, var(--pitch) 22%, #0b0c0e), #0b0c0e);
  box-shadow: inset 0 0 0 1.5px color-mix(in srgb, var(--pitch) 75%, black), 0 4px 12px #000a;
  animation: turn-over 0.25s ease-out;
  transition: translate 0.25s, opacity 0.4s, box-shadow 0.25s;
}

/* A silent card's ripple lies flat. */
.hushed .face { opacity: 0.75; }
.hushed .ripple path { scale: 1 0.05; }

.sounding { translate: 0 -10%; }
.counted { box-shadow: inset 0 0 0 2px var(--pitch), 0 0 16px color-mix(in srgb, var(--pitch) 60%, transparent); }
.beside-the-point { opacity: 0.5; }

.ripple {
  width: 2.7em;
  fill: none;
  stroke: currentColor;
  stroke-width: max(1px, 0.12em);
  stroke-linecap: round;
}

.ripple path { transform-origin: center; vector-effect: non-scaling-stroke; transition: scale 0.3s; }

@keyframes turn-over { from { scale: 0 1; } }

/* On a phone, a rival's card is known by its ripple and its color alone. */
@variant phone {
  .hand:not(.own) { gap: 1px; }
  .hand:not(.own) span { @apply unseen; }
  .own .playing-card { --width: min(11cqw, 20cqh); font-size: calc(var(--width) * 0.27); }
}

/* The cards lose height but not width, so that their names can stay as large. */
@variant squat-cage {
  .playing-card { height: calc(var(--width) * 1.1); gap: 0.1em; }
}

@variant middling-cage {
  :global(.cage:has(.scorecard)) .own .playing-card { --width: min(11cqw, 13cqh); }
}
