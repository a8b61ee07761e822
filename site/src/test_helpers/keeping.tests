// Helpers for the page tests of what the browser keeps.
import test_tabs { BrowserTab, css, open_tab }
import ./playing { start_ride, throw_round }

// What the first screen offers to carry on, or "" if there's nothing.
pub fn offer(tab: BrowserTab) -> Text { tab.texts(css(".carry-on")).join(" ") }

pub fn carry_on(tab: BrowserTab) { tab.click(css(".carry-on")) }

pub const old_record = `{"rides": 4, "wins": 1, "best_purse": 21}`

pub const at_level_one = "Carry on level 1, 20 pence"
pub const at_level_four = "Carry on level 4, 11 pence"

// Loses three rounds, closes the page and opens it again.
pub fn leave_at_level_four() -> BrowserTab {
  tab = start_ride()
  for _ in 0..3 { throw_round(tab) }
  tab.close()
  open_tab("/")
}
