import test_tabs { BrowserTab, becomes_true, css, wait }
import ./audio/synth { Scene }
import ./audio/tones { Tone }
import ./speaker { Speaker }
import ./test_helpers/deeds { Deed, perform, select_steps }
import ./test_helpers/playing {
  FakeSpeaker, LoadedDice, hand, hearing, make_claim, narration, pitch_at, purses, start_ride,
  wait_for_verdict,
}

with test_tabs, Speaker = FakeSpeaker {}

fn look_away(tab: BrowserTab, time: Duration) {
  tab.hide()
  wait(time)
  tab.show()
}

fn is_hushed(tab: BrowserTab) -> Bool {
  hearing(tab) == "You hush, and hear only the others" and Speaker.scene.hum.voices.sum() == 6
}

test "a hush keeps the time that it had left while the tab is hidden" {
  tab = start_ride()
  tab.click("Hush 1 penny")
  wait(2s)
  look_away(tab, 30s)
  expect is_hushed(tab) and purses(tab)[0] == "19"
  wait(3990ms)
  expect is_hushed(tab)
  wait(20ms)
  expect Speaker.scene.hum.voices.sum() == 8
}

// How much of the button the hush's bar covers, in sixths.
fn seconds_on_bar(tab: BrowserTab) -> F64 {
  6.0 * tab.bounding_box(css(".time-left")).width / tab.bounding_box(css(".hush")).width
}

test "a hush's bar shows the time that's really left, and is full again for the next" {
  tab = start_ride()
  tab.click("Hush 1 penny")
  for left in [4.0, 2.0] {
    wait(2s)
    look_away(tab, 30s)
    expect (seconds_on_bar(tab) - left).abs() < 0.1
    wait(20ms)
    expect (seconds_on_bar(tab) - left).abs() < 0.1
  }

  wait(3s)
  tab.click("Hush 1 penny")
  wait(1s)
  expect (seconds_on_bar(tab) - 5.0).abs() < 0.1
}

test "a hush lasts twelve half seconds in sight, though you leave after each" {
  absence = each(100ms, 30s)
  tab = start_ride()
  tab.click("Hush 1 penny")
  for _ in 0..12 {
    expect is_hushed(tab)
    wait(500ms)
    look_away(tab, absence)
  }

  expect Speaker.scene.hum.voices.sum() == 8 and purses(tab)[0] == "19"
}

test "no rival speaks while the tab is hidden, and the next one does when you're back" {
  tab = start_ride()
  make_claim(tab, "1 Coal")
  look_away(tab, 1m)
  expect tab.texts(css(".claimant")) == ["You"]
  expect narration(tab) == "You claim 1 Coal. Over to Bryn."
  expect becomes_true(2500ms, () => narration(tab).starts_with("Bryn "))
}

test "a showdown goes on from the card that it had reached, and is paid for once" {
  tab = start_ride()
  make_claim(tab, "8 Gold")
  expect becomes_true(10s, () => tab.count(css(".rung.counted")) == 3)
  look_away(tab, 1m)

  // The knocks and the bell come before the cards.
  expect tab.count(css(".rung.counted")) == 3 and Speaker.played.size == 2 + 3
  expect purses(tab) == ["20", "20", "20", "20"]
  wait_for_verdict(tab)
  wait(10s)
  expect Speaker.played[2..10].map(tones => pitch_at(tones[0].hertz))
    == ["Bryn", "Mags", "Jory", "You"].flat_map(name => hand(tab, name))

  expect Speaker.played.size == 2 + 8 + 2 and purses(tab) == ["17", "23", "20", "20"]
}

// There's no sweep or comparison here, since those run out in a hidden tab.
const moves: List<Deed> = [:nothing, :hush, :raise, :overreach, :challenge, :next, :read_rules]

type Tenths = Int where 0 <= it <= 40

// You do something, watch for a while, and then leave for `away` tenths of a second, squared.
data Glance { deed: Deed, watched: Tenths, away: Tenths }
type Glances = List<Glance> where it.size <= 28

data Witnessed { screen: Text, scene: Scene, played: List<List<Tone>> }

fn witness(tab: BrowserTab) -> Witnessed {
  Witnessed { screen: tab.screen(), scene: Speaker.scene, played: Speaker.played }
}

fn ride_through(glances: [Glance], is_leaving: Bool) -> List<Witnessed> {
  tab = start_ride()
  var seen = List<Witnessed>()
  for glance in glances {
    perform(tab, glance.deed)

    // Riding on starts a sweep, which has to end first.
    if glance.deed == :next { wait(4100ms) }

    // Each glance is followed by more, so that most rounds get as far as their verdict.
    for _ in 0..3 {
      wait(100ms * glance.watched)
      if is_leaving { look_away(tab, 100ms * glance.away * glance.away) }
      seen.push(witness(tab))
    }
  }

  tab.close()
  seen
}

test "whenever you leave, and for however long, the ride is just as if you had stayed" (
  seed: u8,
  drawn: Glances,
) with Random = LoadedDice {} {
  set_time_limit(120s)
  Random.seed = seed
  glances = select_steps(drawn, 8, it => moves.has(it.deed))
  stayed = ride_through(glances, false)
  Speaker.played.clear()
  for i, witnessed in ride_through(glances, true) { expect witnessed == stayed[i] }
}
