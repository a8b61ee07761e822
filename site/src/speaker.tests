import test_tabs { BrowserTab, becomes_true, css, open_tab, wait }
import ./audio/choir { voice_height }
import ./audio/cues { Cue }
import ./audio/listening { a_weighted_strength, height_at, record }
import ./audio/synth { Synth }
import ./cards { Chord, Pitch }
import ./test_helpers/deeds { Deed, perform, select_steps }
import ./test_helpers/playing {
  FakeSpeaker, LoadedDice, comes_round, hand, hearing, make_claim, narration, pitch_at, start_ride,
  throw_round, wait_for_verdict,
}
import ./test_helpers/practising { known_deal }

with test_tabs, Speaker = FakeSpeaker {}

fn counts_of(cards: [Text]) -> List<Size> {
  Pitch.all.map(pitch => cards.count(card => card == pitch.label))
}

test "the hum that's played is the cards that the showdown turns up, and stops for it" {
  tab = start_ride()
  for _ in 0..3 {
    hummed = Speaker.scene.hum.voices.list()
    expect Speaker.scene.gear.din > 0.4
    make_claim(tab, "8 Gold")
    wait_for_verdict(tab)
    expect hummed == counts_of(tab.texts(css(".face")))
    expect Speaker.scene == Scene {}
    tab.click("Ride on")
  }
}

test "each level, and each ride, has a new deal and a new masking" {
  var hums = Set<Chord>(), seeds = Set<u64>()
  for _ in 0..2 {
    tab = start_ride()

    // These three levels have hands of the same size.
    for _ in 0..3 {
      throw_round(tab)
      hums.add(Speaker.scene.hum)
      seeds.add(Speaker.scene.gear.seed)
    }

    tab.close()
  }

  expect hums.size == 6 and seeds.size == 6
}

test "a round is heard as knocks, the bell, each hand in turn, and the payment" {
  tab = start_ride()
  make_claim(tab, "8 Gold")
  wait_for_verdict(tab)
  played = copy Speaker.played
  expect played.size == 12
  expect played[0].map(tone => pitch_at(tone.hertz / 4.0)) == List.filled(8, "Gold".text())
  expect played[2..10].map(tones => pitch_at(tones[0].hertz))
    == ["Bryn", "Mags", "Jory", "You"].flat_map(name => hand(tab, name))

  // You lost, so the chime falls.
  expect played[10].map(tone => pitch_at(tone.hertz)) == ["Copper", "Iron", "Coal"]
}

// Opens with this claim, and returns the cues that come after the last card is sung.
fn cues_at_verdict(tab: BrowserTab, bid: Str) -> List<List<Tone>> {
  make_claim(tab, bid)
  expect becomes_true(20s, () => tab.count(css(".rung.counted")) == 8)
  already_played = Speaker.played.size
  wait_for_verdict(tab)
  Speaker.played[already_played..].list()
}

test "when you win, the chime rises through Coal, Copper and Gold, an octave above the hum"
    with Random = LoadedDice { seed: known_deal } {
  tab = start_ride()
  [chime, _] = cues_at_verdict(tab, "3 Gold") else panic("there's a chime, and then the penny")
  expect narration(tab).ends_with("Bryn pays you 3 pence.")
  expect chime.sorted_by(tone => tone.delay).map(tone => pitch_at(tone.hertz / 2.0))
    == ["Coal", "Copper", "Gold"]
}

test "when one rival pays another, there's the penny but no chime"
    with Random = LoadedDice { seed: known_deal } {
  tab = start_ride()
  expect cues_at_verdict(tab, "2 Gold") == [Cue.penny.tones(:first)]
  expect narration(tab).ends_with("Bryn pays Mags 3 pence.")
}

// How many voices each pitch seems to have in a scene's first half second, if these tones were cued
// a quarter of a second before it.
fn voices_after(tones: [Tone], scene: Scene) -> List<F64> {
  rate = 32_000.0
  var synth = Synth(rate)
  synth.play(tones)
  _ = record(edit synth, rate, 0.25)
  synth.set_scene(scene)
  samples = record(edit synth, rate, 0.5).left
  Pitch.all.map(pitch => (height_at(samples, rate, pitch.hertz) / voice_height(pitch)).round())
}

test "if you ride on as soon as you've lost, the chime adds no voices to the next hum" {
  tab = start_ride()
  throw_round(tab)
  [.., chime, penny] = copy Speaker.played else panic("a lost round ends with two cues")
  expect voices_after(chime + penny, Speaker.scene) == voices_after([], Speaker.scene)
}

test "leaning and imagining reach the speaker" {
  tab = start_ride()
  tab.click("Lean toward Silver")
  expect Speaker.scene.lean == :silver and Speaker.scene.hum.voices.sum() == 8
  tab.click("3 Iron")
  tab.click("Compare 3 Iron")
  expect Speaker.scene.hum.voices == [0, 3, 0, 0, 0] and Speaker.scene.gear.din == 0.0
  wait(5s)
  expect Speaker.scene.lean is none and Speaker.scene.hum.voices.sum() == 8
}

fn strength_on_first_screen(bid: Str) -> F64 {
  tab = open_tab("/")
  tab.click(bid)
  var synth = Synth(32_000.0)
  synth.set_scene(Speaker.scene)
  tab.close()
  a_weighted_strength(record(edit synth, 32_000.0, 1.6))
}

test "four Coal sound stronger than three Gold" {
  expect strength_on_first_screen("4 Coal") > strength_on_first_screen("3 Gold")
}

type Deeds = List<Deed> where it.size <= 56

// None of these ends the round by itself.
fn stays_in_round(deed: Deed) -> Bool {
  deed is :hush | :sweep | :compare | :lean(_) | :raise | :read_rules | :pause(_)
}

// What should be sounding, going by the page's own caption and the cards that it turned up.
fn counts_for(caption: Str, yours: [Text], others: [Text]) -> List<Size> {
  if caption == "The cards as they really were" { return counts_of([]) }
  if caption.starts_with("You hush") { return counts_of(others) }
  imagined = caption.strip_prefix("You imagine exactly ") else return counts_of(yours + others)
  [count, pitch] = imagined.words().list() else panic("a claim is a count and a pitch")
  counts_of(List.filled(count.to_int() else panic("a count is a number"), pitch.text()))
}

test "the hum is the cards in play, however your listening and the rivals' turns overlap" (
  drawn: Deeds,
) {
  set_time_limit(120s)
  tab = start_ride()
  var heard = [(hearing(tab), Speaker.scene.hum)].list()
  for deed in select_steps(drawn, 16, stays_in_round) {
    perform(tab, deed)
    heard.push((hearing(tab), Speaker.scene.hum))
  }

  while comes_round(tab) {
    if tab.is_enabled(css(".challenge")) { tab.press("x") } else { make_claim(tab, "8 Gold") }
  }

  (yours, others) = (hand(tab, "You"), tab.texts(css(".rival .face")))
  for (caption, hum) in heard { expect hum.voices == counts_for(caption, yours, others) }
}

test "the volume is kept after a reload" {
  tab = start_ride()
  tab.click("1 Coal")
  expect Speaker.is_awake
  tab.type("Volume", "50")
  expect Speaker.volume == 0.25
  tab.reload()
  expect tab.value("Volume") == "50"
}
