import test_tabs { BrowserTab, becomes_true, css, wait }
import ./speaker { Speaker }
import ./test_helpers/playing {
  FakeSpeaker, hand, make_claim, narration, purses, ride_to_second_turn, start_ride,
  wait_for_verdict,
}

with test_tabs, Speaker = FakeSpeaker {}

fn face_up(tab: BrowserTab) -> List<Int> {
  ["Bryn", "Mags", "Jory"].map(name => hand(tab, name).size)
}

fn start_showdown() -> BrowserTab {
  tab = start_ride()
  make_claim(tab, "8 Gold")
  expect becomes_true(10s, () => narration(tab) == "Bryn challenges your 8 Gold.")
  tab
}

test "the hands are sung one at a time, and nobody pays until the last card" {
  tab = start_showdown()
  expect face_up(tab) == [0, 0, 0]
  for cards in [[1, 0, 0], [2, 0, 0], [2, 1, 0], [2, 2, 0], [2, 2, 1], [2, 2, 2]] {
    expect becomes_true(2s, () => face_up(tab) == cards)
    expect tab.count(css(".rung.counted")) == cards.sum() and tab.count(css(".sounding")) == 1
  }

  expect becomes_true(2s, () => tab.count(css(".own .sounding")) == 1)
  expect purses(tab) == ["20", "20", "20", "20"] and tab.is_disabled("Ride on")
  wait_for_verdict(tab)
  expect tab.count(css(".rung.counted")) == 8 and tab.is_focused("Ride on")
}

test "skipping the singing shows every card and pays once, and the next showdown starts afresh" {
  tab = start_showdown()
  wait(2s)
  tab.click("Skip the singing")
  expect face_up(tab) == [2, 2, 2]
  wait(10s)
  expect purses(tab) == ["17", "23", "20", "20"]

  tab.click("Ride on")
  expect tab.count(css(".rung.counted")) == 0
  make_claim(tab, "8 Gold")
  expect becomes_true(10s, () => narration(tab) == "Mags challenges your 8 Gold.")
  expect face_up(tab) == [0, 0, 0]
}

test "the singing goes on to its verdict while the rules are open" {
  tab = start_showdown()
  tab.click("How to play")
  wait(9s)
  tab.click("Close")
  expect narration(tab).ends_with("so the claim of 8 falls. You pay Bryn 3 pence.")
}

test "your challenge is settled by the cards that are turned up, and the ladders count them" {
  for _ in 0..6 {
    tab = ride_to_second_turn()
    bid = tab.name_of(css(".rung.standing"))
    [count, pitch] = bid.words().list() else panic("a rung is named by a count and a pitch")
    tab.click("Challenge {bid}")
    expect narration(tab) == "You challenge Jory's {bid}."
    wait_for_verdict(tab)

    cards = tab.texts(css(".face"))
    found = cards.count(card => card == pitch)
    stands = found >= (count.to_int() else panic("a count is a number"))
    expect purses(tab) == if stands { ["17", "20", "20", "23"] } else { ["23", "20", "20", "17"] }
    expect tab.texts(css(".face.counted")) == List.filled(found, pitch.text())
    expect tab.count(css(".rung.counted.at-issue")) == found
    for name in ["Coal", "Iron", "Copper", "Silver", "Gold"] {
      filled = tab.count(css(".ladder.pitch-{name.lower_ascii()} .counted"))
      expect filled == cards.count(card => card == name)
    }

    tab.close()
  }
}
