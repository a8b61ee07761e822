// A ride that's left in the middle of something.
import random
import test_tabs { BrowserTab, becomes_true, css, open_tab, wait }
import ./audio/synth { Scene }
import ./speaker { Speaker }
import ./test_helpers/deeds { Deed, perform }
import ./test_helpers/keeping { carry_on, offer }
import ./test_helpers/playing {
  FakeSpeaker, LoadedDice, hand, hear_rivals_out, hearing, make_claim, open_with_crew, pitch_at,
  purses, start_against, start_ride, wait_for_verdict,
}

with test_tabs, Speaker = FakeSpeaker {}, Random = LoadedDice {}

fn come_back(tab: BrowserTab, is_closed: Bool) -> BrowserTab {
  if is_closed { tab.close() } else { tab.reload() }
  wait(30s)
  back = if is_closed { open_tab("/") } else { tab }
  carry_on(back)
  back
}

test "a hush comes back with the time that it had left, and is paid for once" {
  is_closed = each(false, true)
  var tab = start_ride()
  tab.click("Hush 1 penny")
  for _ in 0..2 {
    wait(2s)
    tab = come_back(tab, is_closed)
  }

  expect purses(tab)[0] == "19" and tab.is_visible("1 penny in the pot")
  wait(1990ms)
  expect hearing(tab) == "You hush, and hear only the others"
  expect Speaker.scene.hum.voices.sum() == 6
  wait(20ms)
  expect Speaker.scene.hum.voices.sum() == 8
}

test "a showdown goes on from the card that it had reached, and is paid for once" {
  tab = start_ride()
  make_claim(tab, "8 Gold")
  expect becomes_true(10s, () => tab.count(css(".rung.counted")) == 3)
  tab.reload()
  wait(1m)

  // The knocks and the bell come before the cards, and the offer doesn't give the verdict away.
  expect Speaker.played.size == 2 + 3 and offer(tab) == "Carry on level 1, 20 pence"
  carry_on(tab)
  expect tab.count(css(".rung.counted")) == 3 and tab.is_focused("Skip the singing")
  wait_for_verdict(tab)
  expect Speaker.played[2..10].map(tones => pitch_at(tones[0].hertz))
    == ["Bryn", "Mags", "Jory", "You"].flat_map(name => hand(tab, name))

  verdict = tab.screen()
  for key in ["l", "g"] { tab.press(key) }
  tab.reload()
  expect offer(tab) == "Carry on level 1, 17 pence"
  tab.key_down("enter")
  tab.key_repeat("enter")
  wait(10s)
  expect tab.screen() == verdict and tab.is_focused("Ride on") and Speaker.scene == Scene {}
  expect Speaker.played.size == 2 + 8 + 2 and purses(tab) == ["17", "23", "20", "20"]
}

// What these rivals say to your 2 Coal. Before they speak, you leave, and choose `next` for the
// next ride.
fn replies_after_leaving(crew: Str, next: Str) -> List<Text> {
  tab = start_against(crew)
  make_claim(tab, "2 Coal")
  tab.close()
  back = open_with_crew(next)
  carry_on(back)
  hear_rivals_out(back)
}

test "a ride that's carried on keeps the crew that it started with" {
  set_time_limit(120s)
  var differences = 0
  for seed in 0..4 {
    Random.seed = u8(seed)
    weary = replies_after_leaving("Weary", "Weary")
    expect replies_after_leaving("Weary", "Sharp") == weary
    if replies_after_leaving("Sharp", "Weary") != weary { differences += 1 }
  }

  expect differences > 0
}

// Waits for a sweep to end, and puts back a claim that's only picked, since neither comes back.
fn stop_fidgeting(tab: BrowserTab) {
  while hearing(tab).contains("lean") { wait(1s) }
  picked = css(".rung[aria-pressed=true]")
  if tab.count(picked) == 1 { tab.click(picked) }
}

test "wherever you leave a ride, what you carry on looks and sounds just the same" {
  set_time_limit(120s)
  Random.seed = u8(each(0..3))
  var rng = random.new(Random.seed), tab = start_ride()
  deeds: List<Deed> = [:hush, :raise, :challenge, :next]
  while tab.texts(css(".depth b")) != ["Old Workings"] {
    perform(tab, deeds[rng.below(deeds.size)])
    wait(100ms * rng.below(80))
    stop_fidgeting(tab)
    (screen, scene) = (tab.screen(), copy Speaker.scene)
    tab = come_back(tab, rng.chance(0.5))
    expect tab.screen() == screen and Speaker.scene == scene
  }
}
