import test_tabs { css, wait }
import ./speaker { Speaker }
import ./test_helpers/playing {
  FakeSpeaker, hearing, make_claim, narration, start_ride, throw_round, wait_for_verdict,
}

with test_tabs, Speaker = FakeSpeaker {}

test "each level starts with a sweep from low to high, and then the whole hum" {
  tab = start_ride()
  throw_round(tab)
  wait(400ms)
  for name in ["Coal", "Iron", "Copper", "Silver", "Gold"] {
    expect hearing(tab) == "You lean toward {name}"
    expect tab.texts(css(".attended .foot")) == [name]
    wait(800ms)
  }

  expect hearing(tab) == "You hear the whole hum"
}

test "leaning takes over from a sweep, and lasts until it's pressed again" {
  tab = start_ride()
  tab.click("Sweep")
  tab.click("Lean toward Coal")
  wait(10s)
  expect hearing(tab) == "You lean toward Coal"
  tab.click("Lean toward Silver")
  expect hearing(tab) == "You lean toward Silver"
  tab.click("Lean toward Silver")
  expect hearing(tab) == "You hear the whole hum"
}

test "comparing goes back and forth between the claim that you've picked and the hum" {
  tab = start_ride()
  expect tab.is_disabled("Compare")
  tab.click("3 Iron")
  tab.click("Compare 3 Iron")
  wait(500ms)
  for _ in 0..2 {
    expect hearing(tab) == "You imagine exactly 3 Iron"
    wait(1s)
    expect hearing(tab) == "You lean toward Iron"
    wait(1s)
  }

  expect hearing(tab) == "You hear the whole hum"
}

test "the rivals wait while you compare, and a showdown ends any leaning" {
  tab = start_ride()
  make_claim(tab, "8 Gold")
  tab.click("Compare 8 Gold")
  wait(3900ms)
  expect narration(tab) == "You claim 8 Gold. Over to Bryn."
  tab.click("Lean toward Iron")
  wait_for_verdict(tab)
  expect tab.count(css(".attended")) == 0 and tab.is_disabled("Lean toward Iron")
}

test "the rivals wait while you sweep" {
  tab = start_ride()
  make_claim(tab, "8 Gold")
  tab.click("Sweep")
  wait(3900ms)
  expect narration(tab) == "You claim 8 Gold. Over to Bryn."
  wait_for_verdict(tab)
}

test "a claim that you've picked is compared in place of the standing one" {
  tab = start_ride()
  make_claim(tab, "1 Coal")
  expect tab.is_enabled("Compare 1 Coal")
  tab.click("4 Gold")
  expect tab.is_enabled("Compare 4 Gold")
}
