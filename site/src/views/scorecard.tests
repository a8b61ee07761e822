import test_tabs { BrowserTab, css }
import ../speaker { Speaker }
import ../test_helpers/playing { FakeSpeaker, LoadedDice, open_with_crew }
import ../test_helpers/practising { answer_and_skip, known_deal, set_guesses, start_practice }

with test_tabs, Speaker = FakeSpeaker {}, Random = LoadedDice { seed: known_deal }

fn rows(tab: BrowserTab) -> List<Text> { tab.texts(css(".scorecard tbody tr")) }

fn numbers_in(row: Str) -> List<Int> { row.words().list().filter_map(word => word.to_int()) }

test "the true counts, and everyone's guesses and misses, show once the singing is over" {
  tab = start_practice()
  set_guesses(tab, [1, 2, 1, 0, 5])
  tab.click("Answer")
  expect rows(tab).is_empty()
  tab.click("Skip the singing")
  expect tab.texts(css(".scorecard th"))
    == ["Counts", "Coal", "Iron", "Copper", "Silver", "Gold", "Misses", "In all"]

  expect rows(tab) == [
    "True 2 2 1 0 3", "You 1 2 1 0 5 3 3", "Bryn 2 2 1 0 2 1 1", "Mags 3 2 1 0 2 2 2",
    "Jory 1 1 1 0 2 3 3",
  ]
  tab.click("Next deal")
  expect rows(tab).is_empty()
}

test "each deal's misses add up to the standings" {
  tab = start_practice()
  var totals = [0; 4]
  for _ in 0..5 {
    hum = copy Speaker.scene.hum
    set_guesses(tab, hum.voices.map(count => Int(count)))
    answer_and_skip(tab)
    lines = rows(tab).map(row => numbers_in(row))
    expect lines[0] == hum.voices.map(count => Int(count))
    for i, line in lines[1..] {
      misses = Pitch.all.sum(pitch => (line[Int(pitch)] - hum.on(pitch)).abs())
      totals[i] += misses
      expect line[5..] == [misses, totals[i]]
    }

    tab.press("n")
  }

  expect tab.is_focused(css("h2", text: "You win the practice."))
  expect totals == [0, 11, 7, 9]
  expect tab.texts(css(".standings li"))
    == ["1st You 0 misses", "2nd Mags 7 misses", "3rd Jory 9 misses", "4th Bryn 11 misses"]
}

// The rivals' rows in the first two deals, if another tab chooses `meanwhile` as the first begins.
fn rivals_rows(crew: Str, meanwhile: Str) -> List<Text> {
  tab = open_with_crew(crew)
  tab.click("Practise")
  open_with_crew(meanwhile).close()

  var seen = List<Text>()
  for _ in 0..2 {
    answer_and_skip(tab)
    seen.extend(rows(tab)[2..])
    tab.click("Next deal")
  }

  tab.close()
  seen
}

test "a practice keeps the crew that was chosen when it started" {
  weary = rivals_rows("Weary", "Weary")
  expect rivals_rows("Weary", "Sharp") == weary and rivals_rows("Sharp", "Weary") != weary
}
