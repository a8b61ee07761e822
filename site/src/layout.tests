import test_tabs { BoundingBox, BrowserTab, becomes_true, css, open_blank_tab, open_tab, wait }
import ./speaker { Speaker }
import ./test_helpers/playing { FakeSpeaker, make_claim, throw_round, wait_for_verdict }
import ./test_helpers/practising { answer_and_skip, finish_practice }

with test_tabs, Speaker = FakeSpeaker {}

// A phone's buttons are larger than a mouse's, so most of these tests have a touch screen.
fn open_phone(width: Int, height: Int) -> BrowserTab {
  tab = open_blank_tab()
  tab.add_touch_screen()
  tab.resize(width, height)
  tab.visit("/")
  tab
}

fn screen(width: Int, height: Int) -> BoundingBox {
  BoundingBox { x: 0.0, y: 0.0, width: F64(width), height: F64(height) }
}

fn cage(tab: BrowserTab) -> BoundingBox { tab.bounding_box(css(".cage")) }

// For each element that matches, whether it lies wholly within all of the frames.
fn within(tab: BrowserTab, selector: Str, frames: [BoundingBox]) -> List<Bool> {
  boxes = tab.bounding_boxes(css(selector))
  expect not boxes.is_empty()
  boxes.map(box => frames.all(frame => {
    frame.x <= box.x
      and box.x + box.width <= frame.x + frame.width
      and frame.y <= box.y
      and box.y + box.height <= frame.y + frame.height
  }))
}

fn expect_within(tab: BrowserTab, selector: Str, frames: [BoundingBox]) {
  expect not tab.overflows_horizontally(css("html"))
    and not within(tab, selector, frames).has(false)
}

const standings = ".results :is(h2, li, button, label, select)"

// There's nothing to scroll to, nothing is cut off or covered, and the board's numbers haven't
// shrunk to make that so.
fn expect_deal_to_fit(tab: BrowserTab, width: Int, height: Int) {
  expect_within(tab, ".page, button, .playing-card", [screen(width, height)])
  expect_within(tab, ".playing-card, .nameplate, .news", [cage(tab)])
  expect tab.bounding_box(css(".page")).y == 0.0
  expect not tab.overflows_horizontally(css(".tools button, .moves button, .foot, .depth"))

  hand = tab.bounding_box(css(".rival[aria-label=Mags] .hand"))
  expect hand.y + hand.height <= tab.bounding_box(css(".news")).y + 1.0
  neighbors = tab.bounding_boxes(css(".board, .cage"))
  for button in tab.bounding_boxes(css(".tools button, .moves button")) {
    expect not neighbors.any(box => box.overlaps(button))
  }

  expect tab.bounding_boxes(css(".rung")).all(box => box.height >= 19.0)
  expect tab.bounding_boxes(css(".rung b")).all(box => box.height >= 16.0)
}

test "a round fits on the screen, with no scrolling" {
  set_time_limit(120s)
  (width, height) = each((360, 700), (820, 1100), (1366, 640))
  tab = open_tab("/")
  tab.resize(width, height)
  expect not tab.overflows_horizontally(css("html"))
  tab.click("Start the ride")
  tab.click("Hush 1 penny")
  tab.click("8 Copper")
  expect_deal_to_fit(tab, width, height)
  make_claim(tab, "8 Gold")
  wait_for_verdict(tab)
  wait(1s)
  expect_deal_to_fit(tab, width, height)
  expect_within(tab, ".speech", [cage(tab)])
}

test "the top level of a ride fits a phone, either way up" {
  set_time_limit(180s)
  (width, height) = each((375, 667), (844, 390))
  tab = open_phone(width, height)
  tab.click("Start the ride")
  for _ in 0..8 { throw_round(tab) }
  wait(1s)
  tab.click("8 Copper")
  expect_deal_to_fit(tab, width, height)
  make_claim(tab, "8 Gold")
  expect becomes_true(10s, () => tab.is_visible("Skip the singing"))
  expect_deal_to_fit(tab, width, height)
  wait_for_verdict(tab)
  wait(1s)
  expect_deal_to_fit(tab, width, height)
  for key in ["l", "g", "3"] { tab.press(key) }
  expect_deal_to_fit(tab, width, height)
  tab.click("Ride on")
  expect_within(tab, standings, [cage(tab), screen(width, height)])
}

test "the top level of a practice fits a phone, either way up, and a low window" {
  set_time_limit(180s)
  (width, height) = each((844, 390), (375, 667), (1366, 640))
  tab = open_phone(width, height)
  tab.type("Level to practise", "Level 9: Under the Wheel")
  tab.click("Practise")
  wait(1s)
  tab.click("8 Copper")
  tab.click("Hush")
  expect_deal_to_fit(tab, width, height)
  tab.click("Answer")
  expect_deal_to_fit(tab, width, height)
  tab.click("Skip the singing")
  wait(1s)
  expect_deal_to_fit(tab, width, height)
  expect not tab.overflows_horizontally(css(".scorecard"))
  for key in ["l", "g", "3"] { tab.press(key) }
  expect_deal_to_fit(tab, width, height)

  for _ in 0..4 {
    for key in ["n", "a", "n"] { tab.press(key) }
  }

  tab.click("Standings")
  expect_within(tab, standings, [cage(tab), screen(width, height)])
}

test "Carry on is in view when the page opens, and the cage cuts off nothing around it" {
  set_time_limit(120s)
  (width, height) = each((375, 667), (844, 390), (1366, 640))
  tab = open_phone(width, height)
  tab.click("Start the ride")
  tab.reload()
  expect_within(tab, ".carry-on", [screen(width, height)])
  expect_within(tab, ".welcome > *, .nameplate", [cage(tab)])
}

fn lose_ride(tab: BrowserTab) {
  tab.click("Start the ride")
  for _ in 0..9 { throw_round(tab) }
}

test "on a small phone that's on its side, a swipe reaches every control at the surface" {
  set_time_limit(180s)
  tab = open_phone(667, 375)
  lose_ride(tab)
  controls = ".results :is(button, select)"
  for (width, height) in [(667, 375), (667, 331), (568, 320)] {
    tab.resize(width, height)
    tab.scroll_by(css(".cage"), 0.0, -1000.0)
    heading = tab.bounding_box(css("h2", text: "Daylight. Bryn and Mags share the win."))
    expect not tab.bounding_boxes(css(".nameplate, .standings li")).any(it => it.overlaps(heading))

    before = within(tab, controls, [cage(tab), screen(width, height)])
    tab.scroll_by(css(".cage"), 0.0, 1000.0)
    after = within(tab, controls, [cage(tab), screen(width, height)])
    expect List.filled_by(after.size, i => before[i] or after[i]) == List.filled(7, true)
  }
}

test "at 568 by 320, a practice's standings are in view, and Leave goes back" {
  set_time_limit(120s)
  tab = open_phone(568, 320)
  tab.click("Practise")
  finish_practice(tab)
  expect_within(tab, standings, [cage(tab), screen(568, 320)])
  for words in ["Copper", "Silver", "Too high"] {
    expect not tab.overflows_horizontally(css(".tally :is(th, td)", text: words))
  }

  tab.tap("Leave")
  expect tab.is_visible("Start the ride")
}

test "the logbook shows every entry in full, with no scrolling sideways" {
  set_time_limit(180s)
  tab = open_phone(375, 667)
  lose_ride(tab)
  for (width, height) in [(320, 568), (375, 667), (568, 320), (844, 390), (1024, 768)] {
    tab.resize(width, height)
    expect tab.texts(css("td:first-child")) == List.filled_by(9, i => "{900 - 100 * i} m")
    expect tab.texts(css("td:last-child")) == ["−3", "−3", "−3", "−4", "−4", "−3", "0", "0", "0"]
    expect not tab.overflows_horizontally(css("html, .logbook, .logbook :is(div, th, td)"))
  }
}

test "a ride fits a short upright phone, on the bottom and top levels" {
  set_time_limit(180s)
  (width, height) = each((375, 553), (320, 568))
  tab = open_phone(width, height)
  tab.click("Start the ride")
  for level in 1..=9 {
    if level is not 1 | 9 {
      throw_round(tab)
      continue
    }

    wait(1s)
    expect_deal_to_fit(tab, width, height)
    make_claim(tab, "8 Gold")
    wait_for_verdict(tab)
    wait(1s)
    expect_deal_to_fit(tab, width, height)
    tab.click("Ride on")
  }
}

test "a practice fits a short upright phone, on the bottom and top levels" {
  set_time_limit(180s)
  (width, height) = each((375, 553), (320, 568))
  tab = open_phone(width, height)
  for level in ["Level 1: The Sump", "Level 9: Under the Wheel"] {
    tab.type("Level to practise", level)
    tab.click("Practise")
    wait(1s)
    expect_deal_to_fit(tab, width, height)
    answer_and_skip(tab)
    wait(1s)
    expect_deal_to_fit(tab, width, height)
    tab.click("Leave")
  }
}
