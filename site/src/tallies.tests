import test_tabs { BrowserTab, css, open_tab, wait }
import ./speaker { Speaker }
import ./test_helpers/keeping { old_record }
import ./test_helpers/playing { FakeSpeaker, LoadedDice, narration, open_page }
import ./test_helpers/practising {
  answer_and_skip, finish_practice, known_deal, set_guesses, start_practice,
}

with test_tabs, Speaker = FakeSpeaker {}, Random = LoadedDice { seed: known_deal }

// Each pitch's exact, too high and too low guesses, in the tally that's showing.
fn rows(tab: BrowserTab, title: Str) -> Text {
  tab.texts(css("table[aria-label='{title}'] tbody tr")).join(", ")
}

// Opens "My ear", and returns the tallies by ear and with the picture.
fn look(tab: BrowserTab) -> (Text, Text) {
  tab.click("My ear")
  seen = (rows(tab, "By ear"), rows(tab, "With the picture"))
  tab.click("Close")
  seen
}

const nothing = ""
const once = "Coal 0 0 1, Iron 1 0 0, Copper 1 0 0, Silver 1 0 0, Gold 0 1 0"
const twice = "Coal 0 0 2, Iron 2 0 0, Copper 2 0 0, Silver 2 0 0, Gold 0 2 0"

// The true counts are 2, 2, 1, 0 and 3.
fn about_to_answer() -> BrowserTab {
  tab = start_practice()
  set_guesses(tab, [1, 2, 1, 0, 5])
  tab
}

type Way = listening | twice_over | by_key_twice | skipping | reloading | leaving

test "an answer counts once, as soon as it's given" {
  way = each(Way.all)
  tab = about_to_answer()
  match way {
    :twice_over => tab.double_click("Answer")
    :by_key_twice => for _ in 0..2 { tab.press("a") }
    else => tab.click("Answer")
  }

  match way {
    :skipping => tab.click("Skip the singing")
    :reloading | :leaving => wait(2s)
    else => wait(20s)
  }

  tab.press("a")
  if way == :reloading { tab.reload() } else { tab.click("Leave") }
  expect look(tab) == (once, nothing)
}

test "a deal that isn't answered never counts" {
  tab = about_to_answer()
  tab.click("Leave")
  tab.click("Practise")
  tab.reload()
  expect look(tab) == (nothing, nothing)
  tab.click("My ear")
  expect tab.count(css(".tally"), showing: "No answers yet.") == 2
}

type Glimpse = by_switch | by_key | from_the_start | from_another_tab

test "a deal goes under the picture if that was on at any time before the answer" {
  glimpse = each(Glimpse.all)
  tab = open_page()
  if glimpse == :from_the_start { tab.click("Picture") }
  tab.click("Practise")
  match glimpse {
    :by_switch => for _ in 0..2 { tab.click("Picture") }
    :by_key => for _ in 0..2 { tab.press("p") }
    :from_the_start => tab.click("Picture")
    :from_another_tab => {
      other = open_tab("/")
      for _ in 0..2 { other.click("Picture") }
    }
  }

  expect not tab.is_checked("Picture")
  set_guesses(tab, [1, 2, 1, 0, 5])
  tab.click("Answer")
  tab.click("Leave")
  expect look(tab) == (nothing, once)
}

fn total(tally: Str) -> Int {
  tally.replace(",", "").words().list().filter_map(word => word.to_int()).sum()
}

test "a picture that's only on before the deal, or after the answer, doesn't count" {
  tab = open_tab("/")
  for target in ["Picture", "Picture", "Practise", "Answer", "Picture", "Skip the singing"] {
    tab.click(target)
  }

  for target in ["Picture", "Next deal", "Answer", "Picture", "Skip the singing"] {
    tab.click(target)
  }

  // This time it's left on for the next deal.
  for target in ["Next deal", "Picture", "Answer", "Leave"] { tab.click(target) }
  (by_ear, with_picture) = look(tab)
  expect total(by_ear) == 2 * 5 and total(with_picture) == 5
}

test "a finished practice shows five more guesses for each pitch" {
  tab = start_practice()
  finish_practice(tab)
  expect rows(tab, "By ear").split(',').list().map(total) == [5, 5, 5, 5, 5]
  expect rows(tab, "With the picture") == nothing
}

test "two tabs that play at once both add to the tallies, and both show it" {
  (one, other) = (about_to_answer(), about_to_answer())
  for target in ["Answer", "Leave"] {
    for tab in [one, other] { tab.click(target) }
  }

  expect look(one) == (twice, nothing) and look(other) == (twice, nothing)
}

test "an answer adds to the newest tallies, even in a tab that hasn't heard of them" {
  tab = about_to_answer()
  tab.click("Answer")
  newest = tab.stored(:local, "tallies")
  tab.store(:local, "tallies", none)
  tab.close()

  frozen = about_to_answer()
  frozen.store(:local, "tallies", newest, is_heard: false)
  frozen.click("Answer")
  frozen.click("Leave")
  expect look(frozen) == (twice, nothing)
}

fn expect_rest_kept(tab: BrowserTab) {
  tab.reload()
  expect tab.texts(css(".crew [aria-pressed=true]")) == ["Sharp"]
  expect tab.stored(:local, "record") == old_record
}

test "the tallies are only cleared once you confirm, and nothing else is" {
  tab = open_tab("/")
  tab.store(:local, "record", old_record)
  for target in ["Sharp", "Practise", "Answer", "Leave", "Picture", "Practise", "Answer", "Leave"] {
    tab.click(target)
  }

  before = look(tab)
  expect total(before.0) == 5 and total(before.1) == 5
  for target in ["My ear", "Clear the tallies", "Keep them", "Clear the tallies"] {
    tab.click(target)
  }

  tab.press("escape")
  expect (rows(tab, "By ear"), rows(tab, "With the picture")) == before

  for target in ["Clear the tallies", "Clear"] { tab.click(target) }
  expect tab.is_focused("Clear the tallies")
  tab.click("Close")
  expect tab.is_focused("My ear") and look(tab) == (nothing, nothing)
  expect_rest_kept(tab)
  expect tab.is_checked("Picture") and look(tab) == (nothing, nothing)
}

test "damaged tallies start again, and lose nothing else" {
  damage = each(
    "[",
    "null",
    `{"by_ear": [{}, {}]}`,
    `{"by_ear": [{"exact": -1}, {}, {}, {}, {}]}`,
    `{"by_ear": [{"too_low": 72057594037927936}, {}, {}, {}, {}]}`,
  )

  tab = open_tab("/")
  tab.store(:local, "record", old_record)
  tab.click("Sharp")
  tab.store(:local, "tallies", damage)
  expect_rest_kept(tab)
  tab.click("My ear")
  expect tab.is_visible("The saved tallies were damaged, so they start again.")
  tab.click("Close")

  again = about_to_answer()
  answer_and_skip(again)
  expect narration(again) == "You have 3 misses." and look(tab) == (once, nothing)
  expect_rest_kept(tab)
}
