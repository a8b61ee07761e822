// Whether the tab is in sight, and the game's clock, which only runs while it is.

// The clock read `counted` when the tab was last shown or hidden.
var counted = 0s
var shown_at = now_if_visible()

pub live is_visible = @shown_at is not none

fn now_if_visible() -> MonotonicTime? {
  if Window.is_visible() { Clock.monotonic() } else { none }
}

// How long the page has been in sight.
pub fn elapsed() -> Duration {
  @counted + if @shown_at is some(shown_at) { Clock.monotonic() - shown_at } else { 0s }
}

// Sleeps for this long in sight, however often the tab is hidden, and only ever wakes in sight.
pub fn wait(time: Duration) {
  end = elapsed() + time
  loop {
    await until @is_visible
    left = end - elapsed()
    if left <= 0s { return }
    await sleep(left)
  }
}

task watch_visibility {
  loop {
    await Window.wait_for(["visibilitychange"])
    @counted = elapsed()
    @shown_at = now_if_visible()
  }
}
