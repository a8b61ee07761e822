.depth { display: flex; align-items: center; gap: 12px; white-space: nowrap; }
.depth p { margin: 0; color: var(--faint); font-size: 0.88rem; }
.depth b { margin-right: 0.4em; color: var(--chalk); font: 1.05rem var(--font-heading); }

.marks { display: flex; align-items: end; gap: 3px; width: 60px; height: 20px; }
.marks { clip-path: polygon(0 80%, 100% 0, 100% 100%, 0 100%); }
.marks i { flex: 1; height: 100%; background: #34302c; transition: background-color 0.8s; }
.marks .reached { background: var(--lamp); }

@variant no-room-for-depth {
  .depth { order: 1; justify-content: center; width: 100%; }
  .depth p { font-size: 0.8rem; }
  .marks { height: 14px; }
}

@variant narrow {
  .depth { gap: 8px; }
  .depth b { font-size: 0.95rem; }
  .depth p { font-size: 0.75rem; }
  .marks { width: 44px; }
}

/* Here it shares a row with the sound's controls, so its words wrap and its marks lie along the top. */
@variant tiny-phone {
  .depth { order: 0; justify-content: start; width: auto; white-space: normal; }
  .depth p { line-height: 1.05; text-wrap: balance; }
  .depth b { display: block; margin: 0; font-size: min(0.85rem, 4vw); line-height: 1.05; }
  .marks { position: absolute; inset: 0 8px auto; width: auto; height: 2px; clip-path: none; }
}

@variant sideways {
  .depth { order: 0; width: auto; white-space: normal; }
  .marks { flex: none; }
}
