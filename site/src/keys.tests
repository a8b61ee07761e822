import test_tabs { BrowserTab, becomes_true, css, open_tab, role, wait }
import ./speaker { Speaker }
import ./test_helpers/playing {
  FakeSpeaker, has_useful_focus, hearing, make_claim, narration, purses, ride_to_second_turn,
  start_ride, wait_for_verdict,
}

with test_tabs, Speaker = FakeSpeaker {}

test "a whole round can be played from the keyboard" {
  tab = open_tab("/")
  tab.press("enter")
  tab.press("3")
  expect hearing(tab) == "You lean toward Copper"
  for key in ["up", "right", "right", "left", "up", "up", "down"] { tab.press(key) }
  expect tab.is_focused("2 Iron")
  tab.press("c")
  expect hearing(tab) == "You imagine exactly 2 Iron"
  for _ in 0..9 { tab.press("up") }
  tab.press("r")
  expect narration(tab) == "You claim 8 Iron. Over to Bryn."

  expect becomes_true(10s, () => tab.is_visible("Skip the singing"))
  tab.press("n")
  expect purses(tab)[0] == "17"
  tab.press("n")
  expect narration(tab) == "You open. Listen, then pick a claim."
}

test "X challenges, and holding N skips the singing but not the verdict" {
  tab = ride_to_second_turn()
  tab.press("x")
  expect narration(tab).starts_with("You challenge Jory's")
  tab.key_down("n")
  tab.key_repeat("n")
  expect tab.is_enabled("Ride on")
}

test "S sweeps, P shows and hides the picture, and holding H spends just one penny" {
  tab = start_ride()
  tab.press("s")
  expect hearing(tab) == "You lean toward Coal"
  tab.press("p")
  expect tab.is_checked("Picture")
  tab.press("p")
  expect not tab.is_checked("Picture")

  tab.key_down("h")
  expect purses(tab)[0] == "19"
  wait(7s)
  tab.key_repeat("h")
  expect purses(tab)[0] == "19" and hearing(tab) == "You hear the whole hum"
}

test "keys for playing do nothing before the ride, out of turn, or at a showdown" {
  tab = open_tab("/")
  for key in ["up", "h", "r", "x", "n"] { tab.press(key) }
  expect Speaker.played.is_empty() and Speaker.scene.hum.voices == [1, 0, 0, 0, 0]

  tab.click("Start the ride")
  make_claim(tab, "8 Iron")
  for key in ["up", "r", "x", "n"] { tab.press(key) }
  expect narration(tab) == "You claim 8 Iron. Over to Bryn."
  wait_for_verdict(tab)
  for key in ["h", "s", "1", "up", "r", "x"] { tab.press(key) }
  expect purses(tab) == ["17", "23", "20", "20"] and Speaker.scene.hum.voices.sum() == 0
}

test "the arrow keys belong to the volume slider while it has the focus" {
  tab = start_ride()
  tab.press_in("Volume", "left")
  expect tab.is_disabled("Pick a claim") and tab.value("Volume") == "84"
}

test "the rivals wait while the rules are open, and the keys don't play behind them" {
  tab = start_ride()
  make_claim(tab, "8 Gold")
  tab.click("How to play")
  tab.press("h")
  wait(1m)
  expect tab.is_visible(role(:dialog))
  tab.press("escape")
  expect narration(tab) == "You claim 8 Gold. Over to Bryn." and purses(tab)[0] == "20"
  wait_for_verdict(tab)
}

test "How to play explains practice, listening again, the tallies and what a hush is for" {
  tab = open_tab("/")
  tab.click("How to play")
  for words in ["Practise", "Answer", "Listen again", "Stop the gear", "My ear", "fewer voices"] {
    expect tab.has_text(css(".help .parts"), words)
  }

  for words in ["Answer", "Listen again", "the gear"] { expect tab.has_text(css(".keys"), words) }
}

fn tab_to(tab: BrowserTab, target: Str) {
  for _ in 0..30 {
    if tab.is_focused(target) { return }
    tab.press("tab")
  }

  panic("the Tab key never reaches {target}")
}

fn press_by_keys(tab: BrowserTab, target: Str) {
  tab_to(tab, target)
  tab.press("enter")
  expect has_useful_focus(tab)
}

test "a whole practice can be played with Tab, Enter and the arrows, and never loses the focus" {
  set_time_limit(180s)
  tab = open_tab("/")
  tab_to(tab, "Level to practise")
  tab.press("down")
  press_by_keys(tab, "Practise")
  for deal in 1..=5 {
    expect tab.texts(css(".depth p")) == ["Black Vein Practice · deal {deal} of 5"]
    tab.press("up")
    expect tab.is_visible("4 of 12 cards")
    for target in ["Hush", "Answer", "Skip the singing", "Listen again", "Stop the gear"] {
      press_by_keys(tab, target)
    }

    expect Speaker.scene.hum.voices.sum() == 12 and Speaker.scene.gear.din == 0.0
    press_by_keys(tab, if deal < 5 { "Next deal" } else { "Standings" })
  }

  for target in ["Clear the tallies", "Keep them", "Practise again", "Leave", "My ear", "Close"] {
    press_by_keys(tab, target)
  }

  expect tab.is_visible("Start the ride")
}
