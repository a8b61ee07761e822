import test_tabs { becomes_true, css, open_tab, wait }
import ./audio/synth { Scene }
import ./cards { Chord }
import ./speaker { Speaker }
import ./test_helpers/playing {
  FakeSpeaker, LoadedDice, hand, hearing, narration, open_page, pitch_at, purses, start_ride,
  throw_round,
}
import ./test_helpers/practising {
  answer_and_skip, finish_practice, guesses, known_deal, set_guesses, start_practice,
}

with test_tabs, Speaker = FakeSpeaker {}, Random = LoadedDice { seed: known_deal }

test "your guesses start at what you hold, and can't go below it" {
  tab = start_practice()
  expect hand(tab, "You") == ["Iron", "Copper"] and tab.count(css(".rival .back")) == 6
  expect guesses(tab) == "0 1 1 0 0" and tab.is_visible("2 of 8 cards")
  expect tab.is_disabled("0 Iron") and tab.is_enabled("8 Iron")
  tab.click("3 Coal")
  expect guesses(tab) == "3 1 1 0 0" and tab.is_visible("5 of 8 cards")
  tab.click("0 Coal")
  expect guesses(tab) == "0 1 1 0 0" and tab.is_visible("2 of 8 cards")
}

test "a hush is free, and takes out your cards for six seconds in sight" {
  tab = start_practice()
  expect Speaker.scene.hum.voices == [2, 2, 1, 0, 3] and Speaker.scene.gear.din == 0.48
  for _ in 0..2 {
    tab.click("Hush")
    wait(2s)
    tab.hide()
    wait(30s)
    tab.show()
    wait(3990ms)
    expect Speaker.scene.hum.voices == [2, 1, 0, 0, 3] and tab.is_disabled("Hush")
    wait(20ms)
    expect Speaker.scene.hum.voices == [2, 2, 1, 0, 3]
  }

  expect purses(tab).is_empty() and Speaker.played.is_empty()
  expect not tab.screen().contains("penn") and not tab.screen().contains("pence")
}

test "leaning, sweeping and the picture work as in a ride" {
  tab = start_practice()
  tab.click("Lean toward Gold")
  expect Speaker.scene.lean == :gold
  tab.click("Sweep")
  expect hearing(tab) == "You lean toward Coal"
  tab.click("Picture")
  wait(1s)
  expect tab.count(css(".flame")) == 5
}

test "Compare uses the guess that you last set, unless it's 0" {
  tab = start_practice()
  expect tab.is_disabled("Compare")
  tab.click("4 Gold")
  tab.click("3 Coal")
  tab.click("Compare 3 Coal")
  expect Speaker.scene == Scene { hum: Chord { voices: [3, 0, 0, 0, 0] } }
  tab.click("0 Coal")
  expect tab.is_disabled("Compare")

  tab.click("1 Iron")
  expect tab.is_enabled("Compare 1 Iron")
  answer_and_skip(tab)
  tab.click("Next deal")
  expect tab.is_disabled("Compare")
}

test "an answer ends a hush, and is scored once the hands have been sung" {
  tab = start_practice()
  set_guesses(tab, [1, 2, 1, 0, 5])
  expect tab.is_visible("9 of 8 cards")
  tab.click("Hush")
  tab.click("Answer")
  expect Speaker.scene == Scene {} and tab.count(css(".hushed")) == 0
  expect tab.is_disabled("Answer") and tab.is_disabled("3 Gold") and tab.is_disabled("Next deal")

  expect becomes_true(10s, () => tab.count(css(".rung.counted")) == 3)
  tab.hide()
  wait(1m)
  tab.show()
  expect tab.count(css(".rung.counted")) == 3

  // The bell comes before the cards.
  expect becomes_true(10s, () => narration(tab) == "You have 3 misses.")
  expect Speaker.played[1..].map(tones => pitch_at(tones[0].hertz))
    == ["Iron", "Gold", "Coal", "Gold", "Coal", "Gold", "Iron", "Copper"]

  expect tab.texts(css(".rung.standing b")) == ["1", "2", "1", "0", "5"]
}

test "each of the five deals is new, and on the level that you chose" {
  tab = open_tab("/")
  expect tab.count(css("option")) == 9
  tab.type("Level to practise", "Level 9: Under the Wheel")
  tab.click("Practise")
  var hums = Set<Chord>(), seeds = Set<u64>()
  for deal in 1..=5 {
    expect tab.texts(css(".depth p")) == ["Under the Wheel Practice · deal {deal} of 5"]
    expect tab.is_visible("5 of 20 cards") and Speaker.scene.gear.din == 0.64
    hums.add(Speaker.scene.hum)
    seeds.add(Speaker.scene.gear.seed)
    tab.click("8 Gold")
    tab.click("Answer")
    expect tab.count(css(".rival .face")) == 0
    wait(3s)
    tab.click("Skip the singing")
    tab.click(if deal < 5 { "Next deal" } else { "Standings" })
  }

  expect hums.size == 5 and seeds.size == 5 and Speaker.scene == Scene {}
  tab.click("Practise again")
  expect tab.texts(css(".depth p")) == ["Under the Wheel Practice · deal 1 of 5"]
}

type Departure = guessing | hushed | singing | scored | finished | by_reload

test "you can leave at any time, to a silent first screen and an ordinary ride" {
  departure = each(Departure.all)
  tab = start_practice()
  match departure {
    :guessing | :by_reload => tab.click("Sweep")
    :hushed => tab.click("Hush")
    :singing => {
      tab.click("Answer")
      wait(2s)
    }
    :scored => answer_and_skip(tab)
    :finished => finish_practice(tab)
  }

  if departure == :by_reload { tab.reload() } else { tab.click("Leave") }
  played = Speaker.played.size
  expect Speaker.scene == Scene {} and tab.is_focused("Start the ride")
  wait(20s)
  expect Speaker.played.size == played and tab.stored(:local, "record") is none

  tab.click("Start the ride")
  expect tab.texts(css(".depth p")) == ["The Sump 900 m down · stake 3 pence"]
  expect purses(tab) == ["20", "20", "20", "20"] and Speaker.scene.hum.voices.sum() == 8
}

test "a practice from the surface shows nothing of the ride, and leaves it and the record alone" {
  set_time_limit(180s)
  tab = start_ride()
  for _ in 0..9 { throw_round(tab) }
  (surface, record) = (tab.screen(), tab.stored(:local, "record"))
  tab.click("Practise")
  expect tab.count(css(".speech, .claimant, .purse, .standing, .counted")) == 0
  finish_practice(tab)
  tab.click("Leave")
  expect tab.screen() == surface and tab.stored(:local, "record") == record
}

test "the arrows set the guesses, and a ride's keys do nothing" {
  tab = open_page()
  tab.press("up")
  tab.press_in("Practise", "enter")
  expect tab.is_focused("0 Coal")
  for key in ["left", "down", "up", "up", "right", "down", "right"] { tab.press(key) }
  expect guesses(tab) == "2 1 1 0 0" and tab.is_focused("1 Copper")
  expect tab.is_enabled("Compare 2 Coal")
  for key in ["right", "right", "right"] { tab.press(key) }
  for _ in 0..9 { tab.press("up") }
  expect guesses(tab) == "2 1 1 0 8" and tab.is_focused("8 Gold")

  for key in ["r", "x", "n"] { tab.press(key) }
  wait(20s)
  expect Speaker.played.is_empty() and guesses(tab) == "2 1 1 0 8"
  for key in ["a", "down", "n"] { tab.press(key) }
  expect narration(tab) == "You have 6 misses."
}

test "the arrow keys belong to the list of levels while it has the focus" {
  tab = open_tab("/")
  for _ in 0..2 { tab.press_in("Level to practise", "down") }
  expect tab.is_focused("Level to practise") and Speaker.scene == Scene {}
  tab.click("Practise")
  expect tab.texts(css(".depth b")) == ["Pony Stables"]
}
