import test_tabs { css, wait }
import ./speaker { Speaker }
import ./test_helpers/playing {
  FakeSpeaker, make_claim, narration, ride_to_second_turn, start_ride, wait_for_verdict,
}

with test_tabs, Speaker = FakeSpeaker {}

test "you open, and can neither claim nor challenge until there's something to say" {
  tab = start_ride()
  wait(10s)
  expect narration(tab) == "You open. Listen, then pick a claim."
  expect tab.is_disabled("Challenge") and tab.is_disabled("Pick a claim")
  tab.click("2 Iron")
  expect tab.is_enabled("Claim 2 Iron")
  tab.click("2 Iron")
  expect tab.is_disabled("Pick a claim")
}

test "a claim closes the rungs up to it" {
  tab = start_ride()
  make_claim(tab, "1 Iron")
  expect narration(tab) == "You claim 1 Iron. Over to Bryn."
  expect tab.is_disabled("1 Coal") and tab.is_disabled("1 Iron")
  expect tab.is_enabled("1 Copper") and tab.is_enabled("2 Coal")
  expect tab.is_disabled("Challenge")
}

test "each rival answers in turn, and then it's for you to raise or challenge" {
  tab = ride_to_second_turn()
  expect tab.texts(css(".claimant")).sorted() == ["Bryn", "Jory", "Mags", "You"]
  expect tab.texts(css("[aria-label='1 Coal'] .claimant")) == ["You"]
  expect tab.texts(css(".standing .claimant")) == ["Jory"]
  standing = tab.name_of(css(".rung.standing"))
  expect narration(tab) == "Jory claims {standing}. Raise or challenge."
  expect tab.is_enabled("Challenge {standing}")
}

test "a claim that's picked early can't be made out of turn" {
  tab = start_ride()
  make_claim(tab, "1 Coal")
  tab.click("1 Iron")
  expect tab.is_disabled("Claim 1 Iron")
}

test "a claim that's picked early is dropped once a rival has passed it" {
  tab = ride_to_second_turn(meanwhile: "1 Iron")
  expect tab.is_disabled("Pick a claim")
}

test "a wild claim is challenged and paid for, and the loser opens on the next level" {
  tab = start_ride()
  make_claim(tab, "8 Gold")
  wait_for_verdict(tab)
  expect narration(tab).ends_with("Gold, so the claim of 8 falls. You pay Bryn 3 pence.")
  tab.click("Ride on")
  expect narration(tab) == "You open. Listen, then pick a claim."
  expect tab.is_enabled("1 Coal") and tab.is_disabled("Pick a claim")
}

test "nothing that a person might press breaks the page" {
  set_time_limit(120s)
  tab = start_ride()
  tab.run_random_steps(150)
}
