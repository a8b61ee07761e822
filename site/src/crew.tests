import test_tabs { BrowserTab, css, open_tab, wait }
import ./speaker { Speaker }
import ./test_helpers/playing { FakeSpeaker, LoadedDice, make_claim, narration, start_against }
import ./rivals { Crew }

with test_tabs, Speaker = FakeSpeaker {}, Random = LoadedDice {}

// You open with 1 Coal, and challenge whatever comes back to you. Returns every claim on the board,
// and how the round ended.
fn play_round(tab: BrowserTab) -> Text {
  while tab.count(css(".narrator .aside")) == 0 {
    if tab.count(css(".narrator.yours")) == 0 {
      wait(10s)
    } else if tab.is_enabled("1 Coal") {
      make_claim(tab, "1 Coal")
    } else {
      tab.press("x")
    }
  }

  played = "{tab.texts(css(".rung")).join(" ")} {narration(tab)}"
  tab.click("Ride on")
  played
}

fn play_rounds(tab: BrowserTab, count: Int) -> List<Text> {
  List.filled_by(count, _ => play_round(tab))
}

// Rides against Weary, chooses `next` at the surface, and plays three rounds of another ride.
fn two_rides_alone(next: Str) -> (List<Text>, List<Text>) {
  tab = start_against("Weary")
  first = play_rounds(tab, 9)
  tab.click(next)
  tab.click("Ride again")
  second = play_rounds(tab, 3)
  tab.close()
  (first, second)
}

test "a crew that's chosen in another tab leaves this ride alone, and plays the next" {
  set_time_limit(720s)
  (against_weary, then_against_sharp) = two_rides_alone("Sharp")
  expect two_rides_alone("Weary").1 != then_against_sharp

  tab = start_against("Weary")
  open_tab("/").click("Sharp")
  expect play_rounds(tab, 9) == against_weary
  expect tab.texts(css(".crew [aria-pressed=true]")) == ["Sharp"]
  tab.click("Ride again")
  expect play_rounds(tab, 3) == then_against_sharp
}

// What another tab can do to the settings that all tabs share.
type Meddling = choose(Crew) | mute | clear | damage

fn meddle(tab: BrowserTab, meddling: Meddling) {
  other = open_tab("/")
  match meddling {
    :choose(crew) => other.click(crew.label)
    :mute => other.type("Volume", "0")
    :clear => tab.store(:local, "settings", none)
    :damage => tab.store(:local, "settings", "[")
  }

  other.close()
}

// The meddling comes a few seconds into that round, after your opening claim if it's yours to make.
fn three_rounds(crew: Crew, round: Int, meddling: Meddling?) -> List<Text> {
  tab = start_against(crew.label)
  earlier = play_rounds(tab, round)
  if tab.count(css(".narrator.yours")) == 1 { make_claim(tab, "1 Coal") }
  wait(3s)
  if meddling is some(it) { meddle(tab, it) }
  later = play_rounds(tab, 3 - round)
  tab.close()
  earlier + later
}

test "whatever happens to the saved settings during a ride, its rivals make the same moves" {
  set_time_limit(180s)
  (crew, round) = (Crew.all[each(0..3)], each(0, 1))
  undisturbed = three_rounds(crew, round, none)
  for meddling in Crew.all.map(it => Meddling.choose(it)) + [:mute, :clear, :damage] {
    expect three_rounds(crew, round, meddling) == undisturbed
  }
}
