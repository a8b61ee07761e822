/* The blur is there on purpose. A crisp edge would promise more than the sound can tell. */
.flame { position: absolute; inset: 0; width: 100%; height: 100%; filter: blur(clamp(3px, 0.8vh, 7px)); }
.halo { fill: var(--pitch); opacity: 0.5; }
.core { fill: color-mix(in srgb, var(--pitch) 70%, white); opacity: 0.45; }
