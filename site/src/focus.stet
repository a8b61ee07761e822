// Finds the focus a new place when its control has vanished or been disabled.
import ./current
import ./game
import ./help
import ./rungs
import ./web_audio

// Where the focus may go, best first. None of these costs or stakes anything, since the next key
// may already be on its way down.
live places: List<Text> = if current.is_over {
  [".results h2"]
} else if not current.has_started {
  [".carry-on", ".start-ride"]
} else if current.session.waits_for_you() {
  [".rung[tabindex='0']", ".sweep"]
} else {
  [".sweep", ".skip", ".replay"]
}

task restore_focus {
  // Between them, these decide which controls there are, and which of them are enabled.
  restart on current.has_started,
    current.stage,
    current.replay,
    rungs.to_compare,
    game.last_bid,
    game.choice,
    help.is_open,
    web_audio.is_unavailable

  await next_draw()
  if Window.find(".page :not(:disabled)", "id").any(((_, has_focus)) => has_focus) { return }
  for place in @places {
    usable = "{place}:not(:disabled)"
    if not Window.find(usable, "id").is_empty() { return Window.focus_match(usable, 0) }
  }
}
