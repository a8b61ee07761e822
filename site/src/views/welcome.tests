import test_tabs { css, open_tab, wait }
import ../audio/synth { Scene }
import ../speaker { Speaker }
import ../test_helpers/playing {
  FakeSpeaker, LoadedDice, hear_rivals_out, hearing, make_claim, start_against,
}

with test_tabs, Speaker = FakeSpeaker {}

test "before the ride it's silent, no cards show, and a rung sounds that many voices" {
  tab = open_tab("/")
  expect Speaker.scene == Scene {} and tab.count(css(".playing-card")) == 0
  tab.click("6 Silver")
  expect Speaker.is_awake and Speaker.scene.hum.voices == [0, 0, 0, 6, 0]
  wait(1s)
  tab.click("2 Coal")
  wait(1s)
  expect Speaker.scene.hum.voices == [2, 0, 0, 0, 0]
  wait(1s)
  expect Speaker.scene == Scene {}
}

test "starting in the middle of tuning goes to the real hum, with no claim picked" {
  tab = open_tab("/")
  tab.click("6 Silver")
  tab.click("Start the ride")
  expect hearing(tab) == "You lean toward Coal" and Speaker.scene.hum.voices.sum() == 8
  expect tab.is_disabled("Pick a claim")
}

test "the choice of rivals is remembered" {
  tab = open_tab("/")
  expect tab.texts(css(".crew [aria-pressed=true]")) == ["Wakeful"]
  tab.click("Sharp")
  tab.reload()
  expect tab.texts(css(".crew [aria-pressed=true]")) == ["Sharp"]
}

fn replies_from(crew: Str) -> List<Text> {
  tab = start_against(crew)
  make_claim(tab, "2 Coal")
  hear_rivals_out(tab)
}

test "on the same deals, sharp rivals play differently from weary ones"
    with Random = LoadedDice {} {
  var differences = 0, games = Set<List<Text>>()
  for seed in 0..4 {
    Random.seed = u8(seed)
    weary = replies_from("Weary")
    expect replies_from("Weary") == weary
    if replies_from("Sharp") != weary { differences += 1 }
    games.add(weary)
  }

  expect differences > 0 and games.size > 1
}

test "the choice of level says that it's for practice, and doesn't apply to the ride" {
  tab = open_tab("/")
  expect tab.texts(css(".practice-start label")) == ["Level to practise"]
  tab.type("Level to practise", "Level 9: Under the Wheel")
  tab.click("Start the ride")
  expect tab.texts(css(".depth b")) == ["The Sump"]
}

test "the choice of level outlasts a practice, but not a reload" {
  tab = open_tab("/")
  tab.type("Level to practise", "Level 5: Old Workings")
  for target in ["Practise", "Leave"] { tab.click(target) }
  expect tab.texts(css("option:checked")) == ["Level 5: Old Workings"]
  tab.reload()
  expect tab.texts(css("option:checked")) == ["Level 1: The Sump"]
}
