import test_tabs { becomes_true, css, open_tab, wait }
import ./speaker { Speaker }
import ./test_helpers/deeds { Deed, perform, select_steps }
import ./test_helpers/playing { FakeSpeaker, has_useful_focus, start_ride }

with test_tabs, Speaker = FakeSpeaker {}

test "the focus goes to the board after a start, a hush and riding on" {
  tab = open_tab("/")
  tab.press_in("Start the ride", "enter")
  expect tab.is_focused("1 Coal")
  tab.press_in("Hush 1 penny", "enter")
  expect tab.is_focused("1 Coal")

  tab.click("8 Gold")
  tab.press_in("Claim 8 Gold", "enter")
  expect tab.is_focused("Sweep")
  expect becomes_true(10s, () => tab.is_focused("Skip the singing"))
  tab.press("enter")
  expect tab.is_focused("Ride on")
  tab.press("enter")
  expect tab.is_focused("1 Coal")
}

test "a rival's claim takes the focus off a rung that it has passed" {
  tab = start_ride()
  for key in ["up", "r", "up"] { tab.press(key) }
  expect tab.is_focused("1 Iron")
  expect becomes_true(10s, () => tab.is_disabled("1 Iron"))
  expect tab.is_focused("Sweep")
}

test "the focus stays on a control that's still there" {
  tab = start_ride()
  for key in ["up", "r"] { tab.press(key) }
  tab.focus("Picture")
  wait(3s)
  expect tab.count(css(".claimant")) == 2 and tab.is_focused("Picture")
}

test "holding Enter follows the focus no further than the verdict" {
  tab = start_ride()
  tab.click("8 Gold")
  tab.press("r")
  expect becomes_true(10s, () => tab.is_focused("Skip the singing"))
  tab.key_down("enter")
  tab.key_repeat("enter")
  expect tab.is_focused("Ride on")
}

const key_presses: List<Deed> = [
  :up, :left, :right, :enter, :claim_pick, :challenge, :answer, :next, :hush, :replay, :gear,
]

// You press a key, on one of the buttons that are enabled or else where the focus is, and wait.
data Step { button: u8?, deed: Deed, seconds: Seconds }
type Seconds = Int where 0 <= it <= 4
type Steps = List<Step> where it.size <= 20

test "whatever you press, and whatever the rivals do, a control has the focus" (
  is_practice: Bool,
  drawn: Steps,
) {
  set_time_limit(120s)
  tab = open_tab("/")
  tab.press_in(if is_practice { "Practise" } else { "Start the ride" }, "enter")
  for step in select_steps(drawn, 8, it => key_presses.has(it.deed)) {
    buttons = tab.texts(css(":is(.tools, .moves, .start) button:enabled"))
    if step.button is some(number) { tab.focus(buttons[Int(number) % buttons.size]) }
    perform(tab, step.deed)
    expect has_useful_focus(tab)
    wait(1s * step.seconds)
    expect has_useful_focus(tab)
  }
}
