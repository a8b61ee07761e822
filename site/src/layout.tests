import test_tabs { BrowserTab, css, open_tab, wait }
import ./playing { FakeSpeaker, make_claim, wait_for_verdict }
import ./speaker { Speaker }

with test_tabs, Speaker = FakeSpeaker {}

fn expect_to_fit(tab: BrowserTab, height: Int) {
  expect not tab.overflows_horizontally(css("html"))
  hand = tab.bounding_box(css(".rival[aria-label=Mags] .hand"))
  expect hand.y + hand.height <= tab.bounding_box(css(".narrator")).y + 1.0
  for box in tab.bounding_boxes(css("button, .playing-card")) {
    expect box.y >= 0.0 and box.y + box.height <= F64(height)
  }
}

test "a round fits on the screen, with no scrolling" {
  set_time_limit(120s)
  (width, height) = each((360, 700), (820, 1100), (1366, 640))
  tab = open_tab("/")
  tab.resize(width, height)
  expect not tab.overflows_horizontally(css("html"))
  tab.click("Start the ride")
  tab.click("Hush 1 penny")
  tab.click("8 Copper")
  expect_to_fit(tab, height)
  make_claim(tab, "8 Gold")
  wait_for_verdict(tab)
  wait(1s)
  expect_to_fit(tab, height)
  expect tab.bounding_box(css(".speech")).y >= tab.bounding_box(css(".cage")).y
}
