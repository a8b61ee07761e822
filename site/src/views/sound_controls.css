.sound-controls { display: flex; align-items: center; gap: 16px; margin-left: auto; }
.sound-controls label { display: flex; align-items: center; gap: 6px; margin: 0; white-space: nowrap; }
.sound-controls p { margin: 0; font-size: 0.85rem; }
.volume input { width: 6rem; }

@variant phone {
  .sound-controls { gap: 8px; font-size: 0.8rem; }
  .volume input { width: 3.2rem; }
}

@variant no-room-for-notice {
  .sound-controls p { width: min(5.2rem, 24vw); font-size: 0.68rem; line-height: 1.15; }
}
