// Helpers for the page tests, which play as a person would and know only what the page shows.
import test_tabs { BrowserTab, becomes_true, css, open_tab, wait }
import ../audio/synth { Scene }
import ../audio/tones { Tone }
import ../cards { Pitch }
import ../speaker { Speaker }

// Remembers what it's told, in place of making a sound.
pub data FakeSpeaker {
  is_awake: Bool = false,
  scene: Scene = Scene {},
  volume: F64 = 0.0,
  played: List<List<Tone>> = [],
}

pub FakeSpeaker is Speaker {
  fn wake(edit self) { @is_awake = true }
  fn set_scene(edit self, scene: Scene) { @scene = scene }
  fn play(edit self, tones: List<Tone>) { @played.push(tones) }
  fn set_volume(edit self, level: F64) { @volume = level }
}

// A tab seeds its own generator from one call of `below`, so tabs that open with the same seed here
// have the same deal.
pub data LoadedDice { seed: u8 = 0 }

pub LoadedDice is Random {
  fn bytes(self, count: Int) -> List<u8> { List.filled(count, @seed) }
  fn below(self, limit: Int) -> Int { Int(@seed) % limit }
}

pub fn pitch_at(hertz: F64) -> Text {
  Pitch.all.first_where(pitch => pitch.hertz == hertz)?.label else ""
}

// In Chromium, a browser's first page draws some numbers as it sets up the storage for a kept ride,
// so it would have another deal than the tabs after it.
pub fn open_page() -> BrowserTab {
  tab = open_tab("/")
  if tab.number > 0 { return tab }
  tab.close()
  open_tab("/")
}

// Gives up any ride that the test has left unfinished.
pub fn press_start(tab: BrowserTab) {
  is_waiting = tab.count(css(".carry-on")) == 1
  tab.click("Start the ride")
  if is_waiting { tab.click("Give it up") }
}

// Starts a ride, and lets the opening sweep go by.
pub fn start_ride() -> BrowserTab {
  tab = open_page()
  press_start(tab)
  wait(4100ms)
  tab
}

pub fn open_with_crew(crew: Str) -> BrowserTab {
  tab = open_page()
  tab.click(crew)
  tab
}

pub fn start_against(crew: Str) -> BrowserTab {
  tab = open_with_crew(crew)
  press_start(tab)
  tab
}

// Returns what the rivals have said ten seconds from now, and closes the tab.
pub fn hear_rivals_out(tab: BrowserTab) -> List<Text> {
  wait(10s)
  said = tab.texts(css(".speech"))
  tab.close()
  said
}

pub fn narration(tab: BrowserTab) -> Text { tab.texts(css(".narrator p")).join(" ") }

pub fn make_claim(tab: BrowserTab, bid: Str) {
  tab.click(bid)
  tab.click("Claim {bid}")
}

// Waits for your turn, and returns false if the round ends first.
pub fn comes_round(tab: BrowserTab) -> Bool {
  expect becomes_true(60s, () => tab.count(css(".narrator.yours, .narrator .aside")) == 1)
  tab.count(css(".narrator.yours")) == 1
}

// Opens with the lowest claim, in as many rides as it takes for the turn to come back to you.
pub fn ride_to_second_turn(meanwhile: Str? = none) -> BrowserTab {
  loop {
    tab = start_ride()
    make_claim(tab, "1 Coal")
    if meanwhile is some(target) { tab.click(target) }
    if comes_round(tab) { return tab }
    tab.close()
  }
}

pub fn wait_for_verdict(tab: BrowserTab) {
  expect becomes_true(30s, () => tab.count(css(".narrator .aside")) == 1)
}

// The cards of this miner's that are face up.
pub fn hand(tab: BrowserTab, name: Str) -> List<Text> {
  tab.texts(css(if name == "You" { ".own-place .face" } else { ".rival[aria-label={name}] .face" }))
}

// Yours, Bryn's, Mags's and Jory's.
pub fn purses(tab: BrowserTab) -> List<Text> {
  tab.texts(css(".own-place .purse")) + tab.texts(css(".rival .purse"))
}

pub fn hearing(tab: BrowserTab) -> Text { tab.texts(css(".hearing")).join(" ") }

// Loses a round at once with a wild claim, and goes up to the next level, where you open again.
pub fn throw_round(tab: BrowserTab) {
  make_claim(tab, "8 Gold")
  wait_for_verdict(tab)
  tab.click("Ride on")
}

pub fn flame_heights(tab: BrowserTab) -> List<F64> {
  Pitch.all.map(pitch => {
    height = tab.attribute(css(".pitch-{pitch.name} .halo"), "ry") else panic("there's no flame")
    height.to_float() else panic("a height is a number")
  })
}

pub fn has_useful_focus(tab: BrowserTab) -> Bool {
  tab.count(css(":is(button:enabled, input, select, h2):focus")) == 1
}
