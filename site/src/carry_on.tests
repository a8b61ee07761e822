import test_tabs { BrowserTab, css, open_tab, wait }
import ./audio/synth { Scene }
import ./speaker { Speaker }
import ./test_helpers/keeping {
  at_level_four, at_level_one, carry_on, leave_at_level_four, offer, old_record,
}
import ./test_helpers/playing {
  FakeSpeaker, LoadedDice, comes_round, hand, has_useful_focus, make_claim, narration, press_start,
  purses, start_ride, throw_round,
}
import ./test_helpers/practising { answer_and_skip, known_deal }

with test_tabs, Speaker = FakeSpeaker {}, Random = LoadedDice { seed: known_deal }

const damage_notice = "Your ride was damaged, so it can't be carried on."

fn claims(tab: BrowserTab) -> List<Text> {
  ["You", "Bryn", "Mags", "Jory"].map(name => tab.name_of(css(".rung", showing: name)))
}

test "after a reload the ride waits in silence, and Enter brings back its hand, claims and hum" {
  tab = start_ride()
  make_claim(tab, "1 Iron")
  expect comes_round(tab) and hand(tab, "You") == ["Iron", "Copper"]
  (claimed, scene, screen) = (claims(tab), copy Speaker.scene, tab.screen())
  played = Speaker.played.size
  expect claimed[0] == "1 Iron" and scene.hum.voices == [2, 2, 1, 0, 3]

  tab.reload()
  expect offer(tab) == at_level_one and tab.is_focused(at_level_one)
  expect tab.count(css(".playing-card, .speech, .claimant, .purse")) == 0
  for _ in 0..60 {
    expect Speaker.scene == Scene {}
    wait(1s)
  }

  expect Speaker.played.size == played

  tab.press("enter")
  expect hand(tab, "You") == ["Iron", "Copper"] and claims(tab) == claimed
  expect narration(tab) == "Jory claims {claimed[3]}. Raise or challenge."
  expect Speaker.scene == scene and tab.screen() == screen
  expect tab.count(css(".rung:focus")) == 1
}

test "a rival whose turn it is waits for you to carry on" {
  tab = start_ride()
  make_claim(tab, "1 Iron")
  tab.reload()
  wait(1m)
  carry_on(tab)
  expect narration(tab) == "You claim 1 Iron. Over to Bryn."
  expect comes_round(tab)
}

test "a ride outlasts its tab, ends with all nine rounds, and is recorded once" {
  set_time_limit(180s)
  tab = leave_at_level_four()
  tab.store(:local, "record", old_record)
  expect offer(tab) == at_level_four
  carry_on(tab)
  expect tab.texts(css(".depth p")) == ["Nine Feet Seam 600 m down · stake 4 pence"]
  expect purses(tab) == ["11", "23", "23", "23"]
  expect narration(tab) == "You open. Listen, then pick a claim."

  for _ in 0..6 { throw_round(tab) }
  expect tab.texts(css(".standings li"))
    == ["1st Bryn 27 pence", "1st Mags 27 pence", "3rd Jory 26 pence", "4th You 0 pence"]
  expect tab.texts(css("tbody td:nth-child(5)"))
    == ["−3", "−3", "−3", "−4", "−4", "−3", "0", "0", "0"]
  expect tab.texts(css(".record dd")) == ["5", "1", "21"]
  tab.reload()
  expect offer(tab) == "" and not tab.is_visible(damage_notice)
  expect tab.is_focused("Start the ride")
  expect tab.stored(:local, "record") == `{"rides":5,"wins":1,"best_purse":21}`
}

test "on a first visit there's nothing to carry on, and the ride starts with no question" {
  tab = open_tab("/")
  expect offer(tab) == "" and not tab.is_visible(damage_notice)
  tab.click("Start the ride")
  expect tab.count(css("dialog")) == 0 and hand(tab, "You").size == 2
}

test "starting asks before it gives up the waiting ride, and declining changes nothing" {
  tab = leave_at_level_four()
  tab.store(:local, "record", old_record)
  (text, screen) = (tab.stored(:unsent, "ride"), tab.screen())
  for way in ["Keep it", "escape", "enter"] {
    tab.click("Start the ride")
    expect tab.is_visible("Give up your unfinished ride?") and Speaker.scene == Scene {}
    if way == "Keep it" { tab.click(way) } else { tab.press(way) }
    expect offer(tab) == at_level_four and has_useful_focus(tab)
    expect tab.screen() == screen and tab.stored(:unsent, "ride") == text
  }

  for target in ["Start the ride", "Give it up"] { tab.click(target) }
  expect tab.texts(css(".depth b")) == ["The Sump"] and purses(tab) == ["20", "20", "20", "20"]
  expect tab.is_focused("1 Coal") and tab.stored(:local, "record") == old_record
  tab.reload()
  expect offer(tab) == at_level_one
}

// How many guesses "My ear" has.
fn tallied(tab: BrowserTab) -> Int {
  tab.click("My ear")
  total = tab.texts(css(".tally td")).filter_map(cell => cell.to_int()).sum()
  tab.click("Close")
  total
}

test "a practice leaves the waiting ride alone, and isn't kept itself" {
  set_time_limit(120s)
  is_reloaded = each(true, false)
  tab = leave_at_level_four()
  text = tab.stored(:unsent, "ride")
  tab.type("Level to practise", "Level 9: Under the Wheel")
  tab.click("Practise")
  answer_and_skip(tab)
  if is_reloaded { tab.reload() } else { tab.click("Leave") }
  expect tab.is_focused(at_level_four) and tab.count(css(".depth")) == 0
  expect tallied(tab) == 5 and tab.stored(:unsent, "ride") == text
  carry_on(tab)
  expect hand(tab, "You").size == 3 and tab.count(css(".rival .face")) == 0
}

type Damage = halved | emptied | card_changed

test "a damaged ride is reported and not offered, and loses nothing else" {
  set_time_limit(120s)
  tab = leave_at_level_four()
  tab.store(:local, "record", old_record)
  for target in ["Sharp", "Practise", "Answer", "Leave"] { tab.click(target) }
  others = ["settings", "record", "tallies"].map(key => tab.stored(:local, key))
  text = tab.stored(:unsent, "ride") else panic("the ride is kept")
  tab.store(:unsent, "ride", match each(Damage.all) {
    :halved => text[..text.size / 2].text()
    :emptied => ""
    :card_changed => text.replace("iron", "coal")
  })

  tab.reload()
  expect tab.is_visible(damage_notice) and offer(tab) == ""
  expect tab.is_focused("Start the ride")
  tab.click("Start the ride")
  expect purses(tab) == ["20", "20", "20", "20"]
  tab.reload()
  expect offer(tab) == at_level_one and not tab.is_visible(damage_notice)
  expect ["settings", "record", "tallies"].map(key => tab.stored(:local, key)) == others
  expect tab.texts(css(".crew [aria-pressed=true]")) == ["Sharp"] and tallied(tab) == 5
}

test "damaged settings, tallies and record don't lose the ride" {
  tab = leave_at_level_four()
  for key in ["settings", "record", "tallies"] { tab.store(:local, key, "[") }
  tab.reload()
  expect offer(tab) == at_level_four
}

test "if the browser can't keep anything, a whole ride plays without a word, and a reload ends it" {
  set_time_limit(180s)
  tab = open_tab("/")
  tab.set_storage_full(true)
  tab.click("Start the ride")
  throw_round(tab)
  tab.reload()
  expect offer(tab) == "" and not tab.is_visible(damage_notice)

  tab.click("Start the ride")
  for _ in 0..9 {
    expect tab.count(css("[role=alert], dialog")) == 0
    throw_round(tab)
  }

  expect tab.count(css("tbody tr")) == 9
  tab.click("Ride again")
  expect purses(tab) == ["20", "20", "20", "20"]
}

type Sequel = nothing | move | give_up | move_and_make_room

test "once the browser is full, the ride that's offered is the one that you left, or none" {
  sequel = each(Sequel.all)
  tab = leave_at_level_four()
  tab.set_storage_full(true)
  if sequel == :give_up { press_start(tab) } else { carry_on(tab) }
  if sequel is :move | :move_and_make_room { throw_round(tab) }
  if sequel == :move_and_make_room { tab.set_storage_full(false) }
  tab.reload()
  expect not tab.is_visible(damage_notice)
  expect offer(tab) == match sequel {
    :nothing => at_level_four
    :move | :give_up => ""
    :move_and_make_room => "Carry on level 5, 7 pence"
  }
}
