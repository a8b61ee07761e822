import random
import ./bids { Bid }
import ./rivals { next_move }

// Every state of one ride, in which you hush whenever you can, and otherwise play as a rival would.
fn bookmarks_of(seed: u64) -> List<Bookmark> {
  var rng = random.new(seed), ride = Ride(edit rng), marks = List<Bookmark>()
  while ride.stage != :over {
    hushed_for = if ride.stage == :hushed { 1500ms } else { 0s }
    marks.push(Bookmark { ride, crew: :sharp, hushed_for, sung_count: ride.round.song().size / 2 })
    match ride.stage {
      :singing => ride.settle()
      :settled => ride.climb(edit rng)
      else => if ride.round.turn != :you or not ride.hush() {
        expect ride.play(ride.round.turn, next_move(ride, :sharp, edit rng))
      }
    }
  }

  marks
}

test "every state of a ride reads back as it was" (seed: u64) {
  for bookmark in bookmarks_of(seed) {
    sitting = Sitting { number: 3, bookmark }
    expect read(write(sitting)) == sitting
  }
}

test "a text that's cut off anywhere, or has any one byte lost or changed, is damaged" {
  bookmark = bookmarks_of(1).first_where(it => it.ride.level == :stables and it.sung_count > 0)
  text = write(Sitting { number: 3, bookmark })
  expect read(text)?.bookmark is not none
  for at in 0..text.size {
    (before, after) = (text[..at], text[at + 1..])
    expect read(before) is none and read("{before}{after}") is none
    for other in ["0", "7", "x", " "] {
      if other != text[at..at + 1] { expect read("{before}{other}{after}") is none }
    }
  }
}

// The first round of a ride, after you've claimed 1 Iron, with one piece of its JSON replaced and
// the checksum put right.
fn forged(piece: Str, replacement: Str) -> Sitting? {
  var rng = random.new(2713), ride = Ride(edit rng)
  expect ride.play(:you, :raise(Bid { count: 1, pitch: :iron }))
  bookmark = Bookmark { ride, crew: :weary, hushed_for: 0s, sung_count: 0 }
  body = json.encode(Sitting { number: 1, bookmark })
  expect body.contains(piece)
  changed = body.replace(piece, replacement)
  read("{crc.crc32(0, changed)} {changed}")
}

test "a ride that breaks the rules is damaged, even if its checksum is right" {
  expect forged(`"weary"`, `"sharp"`)?.bookmark?.crew == :sharp
  expect forged("[20,20,20,20]", "[21,20,20,20]") is none
  expect forged("[20,20,20,20]", "[23,17,20,20]") is none
  expect forged(`"holder":"mags"`, `"holder":"you"`) is none
  expect forged(`"turn":"bryn"`, `"turn":"jory"`) is none
  expect forged(`"sump"`, `"stables"`) is none
  expect forged(`"open"`, `"singing"`) is none
  expect forged(`"open"`, `"hushed"`) is none
  expect forged(`"din":0.48`, `"din":0.0`) is none
  expect forged(`"sung_count":0`, `"sung_count":1`) is none
}

// Players' browsers hold texts like these, so they must never be rewritten to suit the code.
const saved_at_surface = `2550035770 {"sitting":3}`
const saved_in_hush = `1350565988 {"sitting":3,"bookmark":{"ride":{"level":"black_vein","round":{"cards":[{"holder":"mags","pitch":"coal"},{"holder":"jory","pitch":"coal"},{"holder":"jory","pitch":"coal"},{"holder":"bryn","pitch":"iron"},{"holder":"bryn","pitch":"iron"},{"holder":"mags","pitch":"iron"},{"holder":"bryn","pitch":"iron"},{"holder":"you","pitch":"copper"},{"holder":"jory","pitch":"copper"},{"holder":"you","pitch":"silver"},{"holder":"you","pitch":"gold"},{"holder":"mags","pitch":"gold"}],"seating":"second","turn":"you","calls":[{"miner":"jory","bid":{"count":1,"pitch":"silver"}},{"miner":"bryn","bid":{"count":2,"pitch":"coal"}}]},"gear":{"din":0.5,"covers":[0.5624496740941752,0.16968430556466496,0.049468752737725774,0.29961555289450037,0.2643371999297859],"seed":12934648744569216921},"stage":"hushed","pot":1,"outcomes":[{"level":"sump","showdown":{"claimant":"mags","bid":{"count":5,"pitch":"gold"},"challenger":"jory","found":5},"paid":3,"pot":2}],"purses":[17,20,25,17]},"crew":"sharp","hushed_for":1500,"sung_count":0}}`

test "what a browser has already saved still opens, and is written in the same way" {
  for text in [saved_at_surface, saved_in_hush] { expect read(text).map(write) == text }
  bookmark = read(saved_in_hush)?.bookmark else panic("a ride is under way")
  expect bookmark.ride.purse(:you) == 17 and bookmark.hushed_for == 1500ms
}
