import test_tabs { BrowserTab, css }
import ../cards { Pitch }
import ../speaker { Speaker }
import ../test_helpers/keeping { old_record }
import ../test_helpers/playing {
  FakeSpeaker, comes_round, make_claim, purses, start_ride, throw_round,
}

with test_tabs, Speaker = FakeSpeaker {}

fn column(tab: BrowserTab, number: Int) -> List<Text> {
  tab.texts(css("tbody td:nth-child({number})"))
}

test "nine lost rounds end in daylight, with the standings, the logbook and your record" {
  set_time_limit(180s)
  tab = start_ride()
  tab.click("Hush 1 penny")
  for _ in 0..9 { throw_round(tab) }

  // Bryn wins 3 and the pot, then 4. Mags wins 3 and 4. Jory wins 3, and then your last 2.
  expect tab.is_focused(css("h2", text: "Daylight. Bryn wins the ride."))
  expect tab.texts(css(".standings li"))
    == ["1st Bryn 28 pence", "2nd Mags 27 pence", "3rd Jory 25 pence", "4th You 0 pence"]
  expect column(tab, 1)
    == ["900 m", "800 m", "700 m", "600 m", "500 m", "400 m", "300 m", "200 m", "100 m"]
  expect column(tab, 2) == List.filled(9, "You: 8 Gold".text())
  expect column(tab, 3)[..4] == ["Bryn", "Mags", "Jory", "Bryn"]
  expect column(tab, 5) == ["−4", "−3", "−3", "−4", "−4", "−2", "0", "0", "0"]
  expect tab.texts(css(".record dd")) == ["1", "0", "0"]

  tab.click("Ride again")
  expect purses(tab) == ["20", "20", "20", "20"] and Speaker.scene.hum.voices.sum() == 8
}

// Cheats by reading the hum from the speaker. It makes the highest true claim if that's still open,
// and otherwise challenges, since the standing claim can then hardly be true.
fn play_perfectly(tab: BrowserTab) {
  while comes_round(tab) {
    hum = copy Speaker.scene.hum
    pitch = Pitch.all.max_by(it => (hum.on(it), Int(it))) else panic("there are five pitches")
    best = "{hum.on(pitch)} {pitch.label}"
    if tab.is_enabled(best) { make_claim(tab, best) } else { tab.click(css(".challenge")) }
    if tab.is_visible("Skip the singing") { tab.click("Skip the singing") }
  }
}

test "a perfect ear wins, the logbook agrees with the cards, and the record adds up" {
  set_time_limit(180s)
  tab = start_ride()
  tab.store(:local, "record", old_record)
  var counts = List<Text>()
  for _ in 0..9 {
    play_perfectly(tab)
    counts.push("{tab.count(css(".face.counted"))}")
    tab.click("Ride on")
  }

  expect tab.is_visible("Daylight. You win the ride.")
  expect column(tab, 4) == counts
  purse =
    20 + column(tab, 5).sum(gain => gain.replace("−", "-").to_int() else panic("not a number"))
  expect tab.texts(css(".standings li"))[0] == "1st You {purse} pence"
  expect tab.texts(css(".record dd")) == ["5", "2", "{purse}"]
}
