.welcome { display: grid; justify-items: center; gap: 0.8rem; padding: 1.4rem 1rem 0; text-align: center; }
.welcome h2 { margin: 0; font: clamp(1.4rem, 4.6cqw, 2.4rem) / 1.1 var(--font-heading); }
.welcome p { max-width: 36rem; margin: 0; color: var(--faint); font-size: clamp(0.88rem, 2.1cqw, 1.05rem); }
.welcome .warning { color: var(--lamp); }
.welcome > small { display: flex; align-items: center; gap: 0.5em; color: var(--faint); }

/* In a narrow cage, "Carry on" takes the room of the introduction, which you've already seen. */
@variant narrow-cage {
  .welcome:has(.carry-on) .intro { display: none; }
}
