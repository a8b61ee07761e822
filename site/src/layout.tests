import test_tabs { BrowserTab, becomes_true, css, open_blank_tab, open_tab, wait }
import ./speaker { Speaker }
import ./test_helpers/playing { FakeSpeaker, make_claim, throw_round, wait_for_verdict }
import ./test_helpers/practising { answer_and_skip, finish_practice }

with test_tabs, Speaker = FakeSpeaker {}

fn expect_to_fit(tab: BrowserTab, height: Int) {
  expect not tab.overflows_horizontally(css("html"))
  hand = tab.bounding_box(css(".rival[aria-label=Mags] .hand"))
  expect hand.y + hand.height <= tab.bounding_box(css(".news")).y + 1.0
  for box in tab.bounding_boxes(css("button, .playing-card")) {
    expect box.y >= 0.0 and box.y + box.height <= F64(height)
  }
}

test "a round fits on the screen, with no scrolling" {
  set_time_limit(120s)
  (width, height) = each((360, 700), (820, 1100), (1366, 640))
  tab = open_tab("/")
  tab.resize(width, height)
  expect not tab.overflows_horizontally(css("html"))
  tab.click("Start the ride")
  tab.click("Hush 1 penny")
  tab.click("8 Copper")
  expect_to_fit(tab, height)
  make_claim(tab, "8 Gold")
  wait_for_verdict(tab)
  wait(1s)
  expect_to_fit(tab, height)
  expect tab.bounding_box(css(".speech")).y >= tab.bounding_box(css(".cage")).y
}

// A phone's buttons are larger than a mouse's, so these tests have a touch screen.
fn open_phone(width: Int, height: Int) -> BrowserTab {
  tab = open_blank_tab()
  tab.add_touch_screen()
  tab.resize(width, height)
  tab.visit("/")
  tab
}

// The page has nothing to scroll to, and the cage cuts off none of what's in it.
fn expect_to_fit_phone(tab: BrowserTab, height: Int) {
  expect_to_fit(tab, height)
  page = tab.bounding_box(css(".page"))
  expect page.y == 0.0 and page.height <= F64(height)

  cage = tab.bounding_box(css(".cage"))
  for box in tab.bounding_boxes(css(".playing-card, .nameplate, .news")) {
    expect box.y >= cage.y and box.y + box.height <= cage.y + cage.height
    expect box.x >= cage.x and box.x + box.width <= cage.x + cage.width
  }

  board = tab.bounding_box(css(".board"))
  for box in tab.bounding_boxes(css(".tools button, .moves button")) {
    expect not box.overlaps(board) and not box.overlaps(cage)
  }

  expect not tab.overflows_horizontally(css(".tools button, .moves button, .foot, .depth"))
}

fn expect_results_in_view(tab: BrowserTab, height: Int) {
  expect not tab.overflows_horizontally(css("html"))
  cage = tab.bounding_box(css(".cage"))
  for box in tab.bounding_boxes(css(".results :is(h2, li, button, label, select)")) {
    expect box.y >= max(cage.y, 0.0)
      and box.y + box.height <= min(cage.y + cage.height, F64(height))
    expect box.x >= cage.x and box.x + box.width <= cage.x + cage.width
  }
}

test "the top level of a ride fits a phone, either way up" {
  set_time_limit(180s)
  (width, height) = each((375, 667), (844, 390))
  tab = open_phone(width, height)
  tab.click("Start the ride")
  for _ in 0..8 { throw_round(tab) }
  wait(1s)
  tab.click("8 Copper")
  expect_to_fit_phone(tab, height)
  make_claim(tab, "8 Gold")
  expect becomes_true(10s, () => tab.is_visible("Skip the singing"))
  expect_to_fit_phone(tab, height)
  wait_for_verdict(tab)
  wait(1s)
  expect_to_fit_phone(tab, height)
  for key in ["l", "g", "3"] { tab.press(key) }
  expect_to_fit_phone(tab, height)
  tab.click("Ride on")
  expect_results_in_view(tab, height)
}

test "the top level of a practice fits a phone, either way up, and a low window" {
  set_time_limit(180s)
  (width, height) = each((844, 390), (375, 667), (1366, 640))
  tab = open_phone(width, height)
  tab.type("Level to practise", "Level 9: Under the Wheel")
  tab.click("Practise")
  wait(1s)
  tab.click("8 Copper")
  tab.click("Hush")
  expect_to_fit_phone(tab, height)
  tab.click("Answer")
  expect_to_fit_phone(tab, height)
  tab.click("Skip the singing")
  wait(1s)
  expect_to_fit_phone(tab, height)
  expect not tab.overflows_horizontally(css(".scorecard"))
  for key in ["l", "g", "3"] { tab.press(key) }
  expect_to_fit_phone(tab, height)

  for _ in 0..4 {
    for key in ["n", "a", "n"] { tab.press(key) }
  }

  tab.click("Standings")
  expect_results_in_view(tab, height)
}

test "Carry on is in view when the page opens, and the cage cuts off nothing around it" {
  set_time_limit(120s)
  (width, height) = each((375, 667), (844, 390), (1366, 640))
  tab = open_phone(width, height)
  tab.click("Start the ride")
  tab.reload()
  expect not tab.overflows_horizontally(css("html"))
  (button, cage) = (tab.bounding_box(css(".carry-on")), tab.bounding_box(css(".cage")))
  expect button.y >= 0.0 and button.y + button.height <= F64(height)
  for box in tab.bounding_boxes(css(".welcome > *, .nameplate")) {
    expect box.y >= cage.y and box.y + box.height <= cage.y + cage.height
  }
}

// Which of the standings' controls are wholly in view.
fn controls_in_view(tab: BrowserTab, height: Int) -> List<Bool> {
  cage = tab.bounding_box(css(".cage"))
  bottom = min(cage.y + cage.height, F64(height))
  tab.bounding_boxes(css(".results :is(button, select)"))
    .map(box => box.y >= max(cage.y, 0.0) and box.y + box.height <= bottom)
}

fn lose_ride(tab: BrowserTab) {
  tab.click("Start the ride")
  for _ in 0..9 { throw_round(tab) }
}

test "on a small phone that's on its side, a swipe reaches every control at the surface" {
  set_time_limit(180s)
  tab = open_phone(667, 375)
  lose_ride(tab)
  for (width, height) in [(667, 375), (667, 331), (568, 320)] {
    tab.resize(width, height)
    tab.scroll_by(css(".cage"), 0.0, -1000.0)
    heading = tab.bounding_box(css("h2", text: "Daylight. Bryn and Mags share the win."))
    expect not tab.bounding_boxes(css(".nameplate, .standings li")).any(it => it.overlaps(heading))

    before = controls_in_view(tab, height)
    tab.scroll_by(css(".cage"), 0.0, 1000.0)
    after = controls_in_view(tab, height)
    expect List.filled_by(after.size, i => before[i] or after[i]) == List.filled(7, true)
  }
}

test "at 568 by 320, a practice's standings are in view, and Leave goes back" {
  set_time_limit(120s)
  tab = open_phone(568, 320)
  tab.click("Practise")
  finish_practice(tab)
  expect_results_in_view(tab, 320)
  for words in ["Copper", "Silver", "Too high"] {
    expect not tab.overflows_horizontally(css(".tally :is(th, td)", text: words))
  }

  tab.tap("Leave")
  expect tab.is_visible("Start the ride")
}

test "the logbook shows every entry in full, with no scrolling sideways" {
  set_time_limit(180s)
  tab = open_phone(375, 667)
  lose_ride(tab)
  for (width, height) in [(320, 568), (375, 667), (568, 320), (844, 390), (1024, 768)] {
    tab.resize(width, height)
    expect tab.texts(css("td:first-child")) == List.filled_by(9, i => "{900 - 100 * i} m")
    expect tab.texts(css("td:last-child")) == ["−3", "−3", "−3", "−4", "−4", "−3", "0", "0", "0"]
    expect not tab.overflows_horizontally(css("html, .logbook, .logbook :is(div, th, td)"))
  }
}

// The board's numbers are as large as on any other phone.
fn expect_to_fit_short_phone(tab: BrowserTab, height: Int) {
  wait(1s)
  expect_to_fit_phone(tab, height)
  expect tab.bounding_boxes(css(".rung")).all(box => box.height >= 19.0)
  expect tab.bounding_boxes(css(".rung b")).all(box => box.height >= 16.0)
}

test "a ride fits a short upright phone, on the bottom and top levels" {
  set_time_limit(180s)
  (width, height) = each((375, 553), (320, 568))
  tab = open_phone(width, height)
  tab.click("Start the ride")
  for level in 1..=9 {
    is_checked = level is 1 | 9
    if is_checked { expect_to_fit_short_phone(tab, height) }
    make_claim(tab, "8 Gold")
    wait_for_verdict(tab)
    if is_checked { expect_to_fit_short_phone(tab, height) }
    tab.click("Ride on")
  }
}

test "a practice fits a short upright phone, on the bottom and top levels" {
  set_time_limit(180s)
  (width, height) = each((375, 553), (320, 568))
  tab = open_phone(width, height)
  for level in ["Level 1: The Sump", "Level 9: Under the Wheel"] {
    tab.type("Level to practise", level)
    tab.click("Practise")
    expect_to_fit_short_phone(tab, height)
    answer_and_skip(tab)
    expect_to_fit_short_phone(tab, height)
    tab.click("Leave")
  }
}
