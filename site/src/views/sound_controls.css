.sound-controls { display: flex; align-items: center; gap: 16px; margin-left: auto; }
.sound-controls label { display: flex; align-items: center; gap: 6px; margin: 0; white-space: nowrap; }
.sound-controls p { margin: 0; font-size: 0.85rem; }
.volume input { width: 6rem; }

@media (max-width: 760px), (min-width: 568px) and (max-height: 607px) {
  .sound-controls { gap: 8px; font-size: 0.8rem; }
  .volume input { width: 3.2rem; }
}

/* On one line, the notice would push the help button onto a row of its own. */
@media (max-width: 480px) {
  .sound-controls p { width: min(5.2rem, 24vw); font-size: 0.68rem; line-height: 1.15; }
}
