// How many of your guesses in practice have been exact, too high and too low, in this browser.
import json { Json }
import storage
import ./cards { Pitch }
import ./scores { Score }

pub data Tally { exact: Size = 0, too_high: Size = 0, too_low: Size = 0 }
Tally is Json

// Each has a Tally for every pitch.
pub data Tallies { by_ear: [Tally; 5] = [Tally {}; 5], with_picture: [Tally; 5] = [Tally {}; 5] }
Tallies is Json

live saved = storage.slot("tallies", Tallies {}, from_text: read)

pub live so_far = @saved.value
pub live is_damaged = @saved.is_unreadable

// A count that has no room for one more guess can only be damage, and would stop every answer.
fn read(text: Str) -> Tallies? {
  tallies = try json.try_decode<Tallies>(text)
  counts =
    (tallies.by_ear[..] + tallies.with_picture).flat_map(it => [it.exact, it.too_high, it.too_low])
  if counts.all(count => Size.of(Int(count) + 1) is not none) { tallies } else { none }
}

pub fn add(score: Score, had_picture: Bool) { @saved.change(it => it.count(score, had_picture)) }

pub fn clear() { @saved.set(Tallies {}) }

// Adds your five guesses to one of the two tallies, and leaves the other as it was.
fn Tallies.count(edit self, score: Score, had_picture: Bool) {
  claim if had_picture {
    counts_once(@with_picture, old @with_picture, score) and @by_ear == old @by_ear
  } else {
    counts_once(@by_ear, old @by_ear, score) and @with_picture == old @with_picture
  }

  edit chosen = if had_picture { @with_picture } else { @by_ear }
  for pitch in Pitch.all {
    (guess, truth) = (score.guess_of(:you).on(pitch), score.counts.on(pitch))
    edit tally = chosen[Int(pitch)]
    if guess == truth {
      tally.exact += 1
    } else if guess > truth {
      tally.too_high += 1
    } else {
      tally.too_low += 1
    }
  }
}

spec fn counts_once(after: [Tally; 5], before: [Tally; 5], score: Score) -> Bool {
  every pitch: Pitch {
    (new, was) = (after[Int(pitch)], before[Int(pitch)])
    error = score.guess_of(:you).on(pitch) - score.counts.on(pitch)
    new.exact - was.exact == (if error == 0 { 1 } else { 0 })
      and new.too_high - was.too_high == (if error > 0 { 1 } else { 0 })
      and new.too_low - was.too_low == (if error < 0 { 1 } else { 0 })
  }
}
