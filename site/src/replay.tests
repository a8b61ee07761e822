import test_tabs { BrowserTab, becomes_true, css, wait }
import ./audio/synth { Scene }
import ./cards { Chord, Pitch }
import ./speaker { Speaker }
import ./test_helpers/playing {
  FakeSpeaker, LoadedDice, flame_heights, hearing, make_claim, purses, start_ride, wait_for_verdict,
}
import ./test_helpers/practising { known_deal, start_practice }

with test_tabs, Speaker = FakeSpeaker {}, Random = LoadedDice { seed: known_deal }

fn counted(tab: BrowserTab) -> List<Int> {
  Pitch.all.map(pitch => tab.count(css(".ladder.pitch-{pitch.name} .counted")))
}

fn expect_no_replay(tab: BrowserTab) {
  before = copy Speaker.scene
  for key in ["l", "g"] { tab.press(key) }
  expect Speaker.scene == before
  expect not tab.is_visible("Listen again") and not tab.is_visible("Stop the gear")
}

// Plays the known deal to its end, and returns how it sounded.
fn settle_deal(is_practice: Bool) -> (BrowserTab, Scene) {
  tab = if is_practice { start_practice() } else { start_ride() }
  hummed = copy Speaker.scene
  expect_no_replay(tab)
  if is_practice { tab.click("Answer") } else { make_claim(tab, "8 Gold") }
  expect becomes_true(20s, () => tab.count(css(".own .sounding")) == 1)
  expect_no_replay(tab)
  expect becomes_true(5s, () => tab.is_visible("Listen again"))
  (tab, hummed)
}

test "a settled deal can be heard again, with the gear running or stopped, until you go on" {
  is_practice = each(false, true)
  (tab, hummed) = settle_deal(is_practice)
  expect hummed.hum.voices == [2, 2, 1, 0, 3]
  tab.press("g")
  wait(10s)
  expect Speaker.scene == Scene {}
    and tab.is_disabled("Stop the gear")
    and tab.is_disabled("4 Gold")

  tab.click("Listen again")
  expect Speaker.scene == hummed and hearing(tab) == "You hear the whole hum again"
  tab.click("Stop the gear")
  expect Speaker.scene == Scene { hum: hummed.hum } and counted(tab) == [2, 2, 1, 0, 3]
  expect hearing(tab) == "You hear the whole hum, with the gear stopped"
  tab.click("4 Gold")
  expect Speaker.scene == Scene { hum: Chord { voices: [0, 0, 0, 0, 4] } }
  wait(2s)
  tab.click("Stop the gear")
  expect Speaker.scene == hummed
  expect purses(tab) == if is_practice { [] } else { ["17", "23", "20", "20"] }

  tab.click("Stop the gear")
  tab.press("n")
  expect Speaker.scene.gear.din == if is_practice { 0.48 } else { 0.5 }
  expect Speaker.scene.gear.seed != hummed.gear.seed
  expect_no_replay(tab)

  // The next deal's hum doesn't come back by itself either.
  if is_practice { tab.click("Answer") } else { make_claim(tab, "8 Gold") }
  expect becomes_true(30s, () => tab.is_visible("Listen again"))
  expect Speaker.scene == Scene {}
}

test "you can lean, sweep and hear any number, but not hush, and turning it off ends all that" {
  (tab, hummed) = settle_deal(each(false, true))
  for key in ["l", "h", "c", "r", "x", "a"] { tab.press(key) }
  expect Speaker.scene == hummed and tab.count(css(".hush, .pot")) == 0
  tab.click("Lean toward Iron")
  tab.press("g")
  expect Speaker.scene == Scene { hum: hummed.hum, lean: :iron }
  tab.click("Sweep")
  expect Speaker.scene.lean == :coal

  for key in ["up", "up", "right"] { tab.press(key) }
  expect tab.is_focused("2 Iron") and Speaker.scene.hum.voices == [0, 2, 0, 0, 0]
  expect tab.count(css(".rungs .rung:enabled")) == 40
  tab.press("l")
  expect Speaker.scene == Scene {} and tab.is_focused("Listen again")
  tab.press("enter")
  expect Speaker.scene == hummed
}

test "with the gear stopped, the flames stand at the true counts" {
  (tab, _) = settle_deal(each(false, true))
  for target in ["Picture", "Listen again"] { tab.click(target) }
  wait(1s)
  expect flame_heights(tab).map(height => height.round()) != [2.0, 2.0, 1.0, 0.0, 3.0]
  tab.click("Stop the gear")
  wait(1s)
  expect flame_heights(tab).map(height => height.round()) == [2.0, 2.0, 1.0, 0.0, 3.0]
  tab.press("n")
  expect tab.count(css(".flame")) == 0
}

test "the flames of a practice flicker as you listen again, and stand still once the gear stops" {
  (tab, _) = settle_deal(true)
  for target in ["Picture", "Listen again"] { tab.click(target) }
  wait(2s)
  before = flame_heights(tab)
  wait(300ms)
  expect (flame_heights(tab)[4] - before[4]).abs() > 0.01

  tab.click("Stop the gear")
  wait(2s)
  for _ in 0..30 {
    for i, height in flame_heights(tab) {
      expect (height - [2.0, 2.0, 1.0, 0.0, 3.0][i]).abs() < 0.01
    }

    wait(100ms)
  }
}

test "a number that you tuned to keeps the focus into a ride's next round, but not into a guess" {
  is_practice = each(false, true)
  (tab, _) = settle_deal(is_practice)
  for key in ["l", "up", "up", "right", "n"] { tab.press(key) }
  expect tab.is_focused(
    if is_practice { css(".pitch-coal .rung[aria-pressed=true]") } else { "2 Iron" }
  )
}

test "leaving a practice ends the listening" {
  (tab, _) = settle_deal(true)
  for target in ["Listen again", "Stop the gear", "Leave"] { tab.click(target) }
  expect Speaker.scene == Scene {}
  tab.click("Start the ride")
  expect Speaker.scene.gear.din == 0.48
}

// Challenges whenever you can, and otherwise opens with the lowest claim. Returns all that was
// shown and hummed.
fn whole_ride(after_verdict: [Str]) -> List<(Text, Scene)> {
  tab = start_ride()
  var seen = List<(Text, Scene)>()
  for _ in 0..9 {
    while not tab.is_visible("Listen again") {
      for key in ["x", "up", "r"] { tab.press(key) }
      wait(10s)
      seen.push((tab.screen(), Speaker.scene))
    }

    for key in after_verdict {
      tab.press(key)
      wait(300ms)
    }

    tab.press("n")
    seen.push((tab.screen(), Speaker.scene))
  }

  tab.store(:local, "record", none)
  tab.close()
  seen
}

test "with the same dice and moves, a ride is as if you hadn't listened again" {
  set_time_limit(180s)
  plain = whole_ride([])
  played = replace(edit Speaker.played, [])
  for i, seen in whole_ride(["l", "s", "h", "up", "r", "x", "g", "3", "up"]) {
    expect seen == plain[i]
  }

  expect Speaker.played == played
}
