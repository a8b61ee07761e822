import test_tabs { BrowserTab, css, wait }
import ../speaker { Speaker }
import ../test_helpers/playing {
  FakeSpeaker, flame_heights, make_claim, purses, start_ride, wait_for_verdict,
}

with test_tabs, Speaker = FakeSpeaker {}

fn average_heights(tab: BrowserTab) -> List<F64> {
  var average = List.filled(5, 0.0)
  wait(1s)
  for _ in 0..20 {
    wait(200ms)
    for i, height in flame_heights(tab) { average[i] += height / 20.0 }
  }

  average
}

test "the picture is off until it's asked for, goes out for a showdown, and is remembered" {
  tab = start_ride()
  wait(1s)
  expect tab.count(css(".flame")) == 0
  tab.click("Picture")
  wait(1s)
  expect tab.count(css(".flame")) == 5
  make_claim(tab, "8 Gold")
  wait_for_verdict(tab)
  expect tab.count(css(".flame")) == 0
  tab.reload()
  expect tab.is_checked("Picture")
}

test "the flames follow the hum roughly, flicker, and never settle on the exact counts" {
  tab = start_ride()
  tab.click("Picture")
  wait(5s)
  seen = average_heights(tab)
  errors = Pitch.all.map(pitch => (seen[Int(pitch)] - F64(Speaker.scene.hum.on(pitch))).abs())
  expect 0.5 < errors.sum() < 4.0

  before = flame_heights(tab)
  wait(300ms)
  expect flame_heights(tab) != before
}

test "the flames sink by about your two cards while you hush" {
  tab = start_ride()
  tab.click("Picture")
  wait(5s)
  before = average_heights(tab).sum()
  tab.click("Hush 1 penny")
  expect 0.8 < before - average_heights(tab).sum() < 3.0
}

test "leaning keeps that pitch's flame, and sinks the others" {
  tab = start_ride()
  tab.click("Picture")
  wait(5s)
  before = average_heights(tab)
  tallest = Pitch.all.max_by(pitch => before[Int(pitch)]) else panic("there are five pitches")
  tab.click("Lean toward {tallest.label}")
  for i, height in average_heights(tab) {
    expect (height - before[i] * if i == Int(tallest) { 1.0 } else { 0.12 }).abs() < 0.3
  }
}

test "an imagined claim stands exactly as tall as its rung" {
  tab = start_ride()
  tab.click("Picture")
  tab.click("5 Copper")
  tab.click("Compare 5 Copper")
  wait(900ms)
  expect flame_heights(tab).map(height => height.round()) == [0.0, 0.0, 5.0, 0.0, 0.0]
}

test "hushing again in the same round costs another penny, and shows nothing new" {
  tab = start_ride()
  tab.click("Picture")
  tab.click("Hush 1 penny")
  first = average_heights(tab)
  wait(3s)
  tab.click("Hush 1 penny")
  expect purses(tab)[0] == "18"

  // The two averages catch the flicker at different moments, which leaves a little difference.
  for i, height in average_heights(tab) { expect (height - first[i]).abs() < 0.1 + 0.05 * height }
}
