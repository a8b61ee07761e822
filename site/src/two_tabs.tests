// Only one ride is kept, however many tabs are open.
import test_tabs { BrowserTab, css, open_tab, wait }
import ./speaker { Speaker }
import ./test_helpers/keeping { at_level_one, carry_on, offer }
import ./test_helpers/playing {
  FakeSpeaker, LoadedDice, make_claim, narration, press_start, purses, start_ride, throw_round,
  wait_for_verdict,
}

with test_tabs, Speaker = FakeSpeaker {}, Random = LoadedDice {}

const at_level_two = "Carry on level 2, 17 pence"

fn has_stepped_aside(tab: BrowserTab) -> Bool {
  tab.is_visible("Your ride was carried on or given up in another tab.")
    and tab.count(css(".playing-card, .speech, .claimant, .purse")) == 0
}

test "a first screen follows the ride in another tab, and doesn't disturb it" {
  watcher = open_tab("/")
  tab = start_ride()
  expect watcher.is_focused(at_level_one)
  throw_round(tab)
  expect offer(watcher) == at_level_two
  for target in ["Start the ride", "Keep it", "Practise", "Answer", "Leave"] {
    watcher.click(target)
  }

  watcher.reload()
  throw_round(tab)
  expect offer(watcher) == "Carry on level 3, 14 pence"
}

test "a ride moves to the tab that carries it on, and can be taken back" {
  first = start_ride()
  make_claim(first, "8 Gold")
  second = open_tab("/")
  carry_on(second)
  expect has_stepped_aside(first) and first.is_focused(at_level_one)

  // Both tabs had the same rival to hear from, but there's one challenge and one showdown.
  wait_for_verdict(second)
  expect Speaker.played.size == 2 + 8 + 2 and has_stepped_aside(first)
  second.click("Ride on")
  carry_on(first)
  expect purses(first) == ["17", "23", "20", "20"]
  expect has_stepped_aside(second) and not has_stepped_aside(first)
}

test "a ride that's given up in another tab ends here too, even if that tab has the same deal" {
  first = start_ride()
  second = start_ride()
  expect has_stepped_aside(first)
  throw_round(second)
  expect offer(first) == at_level_two
}

// What another tab leaves in the browser once it has started a ride and lost a round.
fn ride_from_elsewhere() -> Text? {
  other = open_tab("/", browser: "elsewhere")
  press_start(other)
  throw_round(other)
  text = other.stored(:unsent, "ride")
  other.close()
  text
}

type Stirring = move | rival | hide | close

test "a frozen tab never puts its ride in the place of a newer one" {
  stirring = each(Stirring.all)
  newer = ride_from_elsewhere()
  tab = start_ride()
  if stirring is :rival | :close { make_claim(tab, "8 Gold") }

  // A tab that's closing can't reach the fake speaker, so it mustn't have a hum to stop.
  if stirring == :close { wait_for_verdict(tab) }
  tab.store(:unsent, "ride", newer, is_heard: false)
  match stirring {
    :move => make_claim(tab, "1 Coal")
    :rival => wait(3s)
    :hide => {
      tab.hide()
      tab.show()
    }
    :close => tab.close()
  }

  expect stirring == :close or has_stepped_aside(tab)
  expect open_tab("/").stored(:unsent, "ride") == newer
}

test "a frozen first screen asks about the newest ride, and carries on only that" {
  newer = ride_from_elsewhere()
  tab = open_tab("/")
  tab.store(:unsent, "ride", newer, is_heard: false)
  for target in ["Start the ride", "Keep it"] { tab.click(target) }
  expect offer(tab) == at_level_two
  tab.store(:unsent, "ride", none, is_heard: false)
  carry_on(tab)
  expect offer(tab) == "" and tab.is_focused("Start the ride")
}

test "a ride that has ended in another tab isn't recorded again, and Ride again asks first" {
  set_time_limit(180s)
  first = start_ride()
  for _ in 0..8 { throw_round(first) }
  make_claim(first, "8 Gold")
  wait_for_verdict(first)
  last_verdict = first.stored(:unsent, "ride")
  first.click("Ride on")
  ended = first.stored(:unsent, "ride")

  // This tab is as if it had carried on at the last verdict, and been frozen since.
  first.store(:unsent, "ride", last_verdict)
  frozen = open_tab("/")
  carry_on(frozen)
  frozen.store(:unsent, "ride", ended, is_heard: false)
  frozen.click("Ride on")
  expect has_stepped_aside(frozen) and offer(frozen) == ""
  expect first.texts(css(".record dd")) == ["1", "0", "0"]

  frozen.click("Start the ride")
  for target in ["Ride again", "Keep it"] { first.click(target) }
  expect first.count(css(".results")) == 1 and purses(frozen) == ["20", "20", "20", "20"]
}

test "a ride goes on if what's kept of it is damaged or cleared, and is kept again" {
  tab = start_ride()
  tab.store(:unsent, "ride", if each(true, false) { "[" } else { none })
  expect narration(tab) == "You open. Listen, then pick a claim."
  throw_round(tab)
  tab.reload()
  expect offer(tab) == at_level_two
}

test "a frozen first screen offers the newest ride once it's back in sight" {
  newer = ride_from_elsewhere()
  tab = open_tab("/")
  tab.hide()
  tab.store(:unsent, "ride", newer, is_heard: false)
  tab.show()
  expect tab.is_focused(at_level_two)
}
