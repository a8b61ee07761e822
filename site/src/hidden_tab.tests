import test_tabs { BrowserTab, becomes_true, css, wait }
import ./playing {
  FakeSpeaker, hand, hearing, make_claim, narration, pitch_at, purses, start_ride, wait_for_verdict,
}
import ./speaker { Speaker }

with test_tabs, Speaker = FakeSpeaker {}

fn look_away(tab: BrowserTab, time: Duration) {
  tab.hide()
  wait(time)
  tab.show()
}

fn is_hushed(tab: BrowserTab) -> Bool {
  hearing(tab) == "You hush, and hear only the others" and Speaker.scene.hum.voices.sum() == 6
}

test "a hush keeps the time that it had left while the tab is hidden" {
  tab = start_ride()
  tab.click("Hush 1 penny")
  wait(2s)
  look_away(tab, 30s)
  expect is_hushed(tab) and purses(tab)[0] == "19"
  wait(3990ms)
  expect is_hushed(tab)
  wait(20ms)
  expect Speaker.scene.hum.voices.sum() == 8
}

test "a hush lasts twelve half seconds in sight, though you leave after each" {
  absence = each(100ms, 30s)
  tab = start_ride()
  tab.click("Hush 1 penny")
  for _ in 0..12 {
    expect is_hushed(tab)
    wait(500ms)
    look_away(tab, absence)
  }

  expect Speaker.scene.hum.voices.sum() == 8 and purses(tab)[0] == "19"
}

test "no rival speaks while the tab is hidden, and the next one does when you're back" {
  tab = start_ride()
  make_claim(tab, "1 Coal")
  look_away(tab, 1m)
  expect tab.texts(css(".claimant")) == ["You"]
  expect narration(tab) == "You claim 1 Coal. Over to Bryn."
  expect becomes_true(2500ms, () => narration(tab).starts_with("Bryn "))
}

test "a showdown goes on from the card that it had reached, and is paid for once" {
  tab = start_ride()
  make_claim(tab, "8 Gold")
  expect becomes_true(10s, () => tab.count(css(".rung.counted")) == 3)
  look_away(tab, 1m)

  // The knocks and the bell come before the cards.
  expect tab.count(css(".rung.counted")) == 3 and Speaker.played.size == 2 + 3
  expect purses(tab) == ["20", "20", "20", "20"]
  wait_for_verdict(tab)
  wait(10s)
  expect Speaker.played[2..10].map(tones => pitch_at(tones[0].hertz))
    == ["Bryn", "Mags", "Jory", "You"].flat_map(name => hand(tab, name))

  expect Speaker.played.size == 2 + 8 + 2 and purses(tab) == ["17", "23", "20", "20"]
}
