import test_tabs { BrowserTab, css }
import ../speaker { Speaker }
import ../test_helpers/playing {
  FakeSpeaker, hand, make_claim, narration, purses, ride_to_second_turn, start_ride, throw_round,
  wait_for_verdict,
}

with test_tabs, Speaker = FakeSpeaker {}

test "only your own cards are on the page until the showdown" {
  tab = start_ride()
  expect hand(tab, "You").size == 2
  expect tab.count(css(".rival .back")) == 6 and tab.count(css(".rival [class*=pitch-]")) == 0
  make_claim(tab, "8 Gold")
  wait_for_verdict(tab)
  expect tab.count(css(".rival .back")) == 0 and tab.count(css(".rival .face")) == 6
  expect purses(tab) == ["17", "23", "20", "20"]
}

test "each rival's last claim hangs over them, and only the standing one is lit" {
  tab = ride_to_second_turn()
  standing = tab.name_of(css(".rung.standing"))
  expect tab.texts(css(".rival[aria-label=Jory] .speech")) == [standing]
  expect tab.count(css(".speech")) == 3 and tab.texts(css(".speech:not(.passed)")) == [standing]
  expect tab.texts(css(".nameplate.speaking b")) == ["You"]
}

test "on the next level the hands are larger, and the rivals have shuffled round" {
  tab = start_ride()
  expect tab.texts(css(".depth p")) == ["The Sump 900 m down · stake 3 pence"]
  make_claim(tab, "8 Gold")
  wait_for_verdict(tab)
  tab.click("Ride on")
  expect tab.texts(css(".depth p")) == ["Black Vein 800 m down · stake 3 pence"]
  expect tab.count(css(".marks .reached")) == 2
  expect hand(tab, "You").size == 3 and tab.count(css(".rival .back")) == 9
  expect (tab.attribute(css(".rival[aria-label=Mags]"), "style") else "").contains("-100%")
  make_claim(tab, "1 Coal")
  expect narration(tab) == "You claim 1 Coal. Over to Mags."
}

test "the stake that's shown is the one that's paid, as it rises" {
  tab = start_ride()
  for _ in 0..3 { throw_round(tab) }
  expect tab.texts(css(".depth p")) == ["Nine Feet Seam 600 m down · stake 4 pence"]
  throw_round(tab)
  expect purses(tab) == ["7", "27", "23", "23"]
}

// How many pixels to the right Bryn's, Mags's and Jory's pupils are.
fn gazes(tab: BrowserTab) -> List<Text> {
  ["Bryn", "Mags", "Jory"].map(name => {
    style = tab.attribute(css(".rival[aria-label={name}] .pupils"), "style") else ""
    style.replace("translate: ", "").replace("px;", "")
  })
}

test "the rivals look straight ahead until you claim, and then toward whoever is to speak" {
  tab = start_ride()
  tab.click("8 Gold")
  expect gazes(tab) == ["0", "0", "0"]
  tab.click("Claim 8 Gold")
  expect narration(tab) == "You claim 8 Gold. Over to Bryn." and gazes(tab) == ["0", "-3", "-3"]
}
