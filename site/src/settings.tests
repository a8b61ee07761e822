import test_tabs { css, open_tab }
import ./speaker { Speaker }
import ./test_helpers/playing { FakeSpeaker, throw_round }

with test_tabs, Speaker = FakeSpeaker {}

test "damaged settings and a damaged record start again, without a notice" {
  set_time_limit(720s)
  tab = open_tab("/")
  for target in ["Sharp", "Picture"] { tab.click(target) }
  tab.type("Volume", "50")
  for start in ["Start the ride", "Ride again"] {
    tab.click(start)
    for _ in 0..9 { throw_round(tab) }
  }

  expect tab.texts(css(".record dd")) == ["2", "0", "0"]
  for key in ["settings", "record"] { tab.store(:local, key, "[") }
  tab.reload()
  expect tab.value("Volume") == "85" and not tab.is_checked("Picture")
  expect tab.texts(css(".crew [aria-pressed=true]")) == ["Wakeful"]
  expect tab.count(css("[role=alert], .warning, dialog")) == 0

  tab.click("Start the ride")
  for _ in 0..9 { throw_round(tab) }
  expect tab.texts(css(".record dd")) == ["1", "0", "0"]
  expect tab.count(css("[role=alert], .warning, dialog")) == 0
}
