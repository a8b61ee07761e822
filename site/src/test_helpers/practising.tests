// Helpers for the page tests of practice.
import test_tabs { BrowserTab, css, wait }
import ../cards { Pitch }
import ./playing { open_page }

// On the first level, `LoadedDice` with this seed deal you Iron and Copper, Bryn Iron and Gold, and
// Mags and Jory each Coal and Gold. That's 2, 2, 1, 0 and 3 in all.
pub const known_deal: u8 = 6

// Starts a practice, and lets the opening sweep go by.
pub fn start_practice() -> BrowserTab {
  tab = open_page()
  tab.click("Practise")
  wait(4100ms)
  tab
}

pub fn guesses(tab: BrowserTab) -> Text { tab.texts(css(".rung[aria-pressed=true]")).join(" ") }

pub fn set_guesses(tab: BrowserTab, counts: [Int]) {
  for i, count in counts { tab.click("{count} {Pitch.all[i].label}") }
}

pub fn answer_and_skip(tab: BrowserTab) {
  tab.click("Answer")
  tab.click("Skip the singing")
}

// Answers with the guesses that you start with, in all five deals.
pub fn finish_practice(tab: BrowserTab) {
  for _ in 0..5 {
    answer_and_skip(tab)
    tab.press("n")
  }
}
