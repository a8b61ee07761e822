import test_tabs { css, wait }
import ./cards { Pitch }
import ./speaker { Speaker }
import ./test_helpers/playing {
  FakeSpeaker, hand, hearing, make_claim, narration, purses, start_ride, wait_for_verdict,
}

with test_tabs, Speaker = FakeSpeaker {}

const hush = "Hush 1 penny"

test "a hush costs a penny, and takes just your cards out of the hum for six seconds" {
  tab = start_ride()
  whole = copy Speaker.scene.hum
  tab.double_click(hush)
  expect purses(tab) == ["19", "20", "20", "20"] and tab.is_visible("1 penny in the pot")
  wait(5900ms)
  expect hearing(tab) == "You hush, and hear only the others" and tab.is_disabled(hush)
  for pitch in Pitch.all {
    yours = hand(tab, "You").count(card => card == pitch.label)
    expect Speaker.scene.hum.on(pitch) == whole.on(pitch) - yours
  }

  wait(200ms)
  expect Speaker.scene.hum == whole and tab.is_enabled(hush)
}

test "the rivals wait for a hush to end, and the pot goes to the showdown's winner" {
  tab = start_ride()
  make_claim(tab, "8 Gold")
  wait(1s)
  tab.click(hush)
  wait(5900ms)
  expect narration(tab) == "You claim 8 Gold. Over to Bryn."
  wait_for_verdict(tab)
  expect narration(tab).ends_with("Bryn takes the hush money too, 1 penny.")
  expect purses(tab) == ["16", "24", "20", "20"] and tab.count(css(".pot")) == 0
}

test "speaking ends a hush, and the next one gets its whole six seconds" {
  tab = start_ride()
  tab.click(hush)
  wait(4s)
  make_claim(tab, "1 Coal")
  expect Speaker.scene.hum.voices.sum() == 8
  tab.click(hush)
  wait(5900ms)
  expect Speaker.scene.hum.voices.sum() == 6 and tab.is_visible("2 pence in the pot")
}

test "a claim puts your cards back in the hum, the penny stays in the pot, and the rules say so" {
  tab = start_ride()
  whole = copy Speaker.scene.hum
  tab.click(hush)
  wait(1s)
  make_claim(tab, "1 Coal")
  expect Speaker.scene.hum == whole
  expect purses(tab)[0] == "19" and tab.is_visible("1 penny in the pot")
  tab.click("How to play")
  expect tab.has_text(css(".help .parts"), "Claiming ends a hush")
}

test "a hush runs out while the rules are open" {
  tab = start_ride()
  for target in [hush, "How to play"] { tab.click(target) }
  wait(7s)
  tab.click("Close")
  expect hearing(tab) == "You hear the whole hum" and tab.is_visible("1 penny in the pot")
}

test "you can't hush with an empty purse" {
  tab = start_ride()
  for _ in 0..20 {
    tab.click(hush)
    wait(6100ms)
  }

  expect purses(tab)[0] == "0" and tab.is_disabled(hush)
}
