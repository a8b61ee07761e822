.portrait { position: absolute; width: 100%; height: 100%; mask: linear-gradient(black 90%, transparent); }

.bryn { --skin: #cf9a78; --hair: #e4ddd0; --coat: #4a4238; --scarf: #c9c0ab; --helmet: #3d332a; --blink: 6.1s; }
.mags { --skin: #dba588; --hair: #9c4322; --coat: #2f4a4a; --scarf: #b8402f; --helmet: #6b5a34; --blink: 4.7s; }
.jory { --skin: #a9724f; --hair: #1d1713; --coat: #36405c; --scarf: #d29a35; --helmet: #565c60; --blink: 3.9s; }

/* The cage sets --light, which is close to 0 until it stops at a landing. */
.figure {
  filter: brightness(var(--light)) saturate(calc(0.25 + var(--light) * 0.75));
  transition: filter 0.9s;
}

.coat { fill: var(--coat); }
.lapels { fill: color-mix(in srgb, var(--coat) 70%, black); }
.shirt { fill: #8d8472; }
.scarf { fill: var(--scarf); }
.skin { fill: var(--skin); }
.neck { fill: color-mix(in srgb, var(--skin) 72%, black); }
.soot { fill: #1a120c; opacity: 0.26; }
.hair { fill: var(--hair); }
.plait { fill: none; stroke: var(--hair); stroke-width: 10; stroke-linecap: round; stroke-dasharray: 2 8; }
.crease { fill: none; stroke: #4a2b1b; stroke-width: 2; stroke-linecap: round; }
.crown { fill: var(--helmet); }
.brim { fill: color-mix(in srgb, var(--helmet) 65%, black); }
.lamp-rim { fill: #b08d45; }
.lamp { fill: #26282b; }
.jory .helmet { transform: rotate(7deg); transform-origin: 80px 56px; }

.mouth, .eyes { transform-box: fill-box; transform-origin: center; }
.mouth { fill: #3a1512; scale: 1 var(--mouth, 0.16); transition: scale 0.12s; }

.whites { fill: #e9e3d6; }
.pupils { fill: #0b0b0c; transition: translate 0.3s; }
.eyes { animation: blink var(--blink) infinite; }

@keyframes blink {
  0%, 95%, 100% { scale: 1 1; }
  97.5% { scale: 1 0.05; }
}
