// All that a rival knows about a deal, and the odds that they work out from it.
import random
import ./bids { Bid }
import ./cards {
  Card, Chord, Pitch, Voices, chord_of, copies_in_pack, fits_pack, hand_of, pack_size,
}
import ./gear { Gear, spread }
import ./miners { Miner }

// Any ear is out by about this many voices, even on a pitch that's silent.
const least_error = 0.35

// `heard` estimates the voices on each pitch, and `spread` is how far out, in proportion, the
// listener expects that to be.
pub data Senses { hand: Chord, heard: List<F64>, spread: F64 }

// This is the only way that anything about the cards reaches a rival. `ear_error` is how badly
// they hear, on top of what the gear masks.
pub fn sense(cards: [Card], gear: Gear, miner: Miner, ear_error: F64) -> Senses {
  proved require fits_pack(cards)
  claim every pitch: Pitch {
    result.hand.on(pitch) == cards.count(card => card.holder == miner and card.pitch == pitch)
  }

  Senses {
    hand: chord_of(hand_of(cards, miner)),
    heard: mishear(chord_of(cards), gear, miner, ear_error),
    spread: spread(gear.din).hypot(ear_error),
  }
}

// Two deals that give a rival the same hand and the same hum seem just the same to them, so they
// can't know who holds what.
pub proof fn sees_no_other_hand(a: [Card], b: [Card], gear: Gear, miner: Miner, ear_error: F64) {
  require fits_pack(a), fits_pack(b)
  require chord_of(hand_of(a, miner)) == chord_of(hand_of(b, miner))
  require chord_of(a) == chord_of(b)
  claim identical(sense(a, gear, miner, ear_error), sense(b, gear, miner, ear_error))
}

fn mishear(hum: Chord, gear: Gear, miner: Miner, ear_error: F64) -> List<F64> {
  (heard, mistakes) = (masked(hum, gear, miner), mistakes_of(miner, gear))
  Pitch.all.map(pitch => {
    mistake = mistakes[Int(pitch)]
    heard[Int(pitch)] * (1.0 + ear_error * mistake.bias) + mistake.stray_voices
  })
}

// How strong each pitch is as it reaches a listener through the gear.
pub fn masked(hum: Chord, gear: Gear, listener: Miner) -> List<F64> {
  // Each listener catches the wheel at some different point in its turning.
  moment = F64(gear.seed % 1000) / 10.0 + F64(Int(listener))
  Pitch.all.map(pitch => F64(hum.on(pitch)) * gear.strength(pitch, moment))
}

// A listener's mistake on one pitch. `bias` is in proportion to what they hear, and counts for more
// in a worse ear. Any ear adds or loses `stray_voices`, even on a pitch that's silent.
pub data Mistake { bias: F64 = 0.0, stray_voices: F64 = 0.0 }

// Each listener has their own mistakes, which last until the next level.
pub fn mistakes_of(listener: Miner, gear: Gear) -> [Mistake; 5] {
  var rng = random.stream(gear.seed, Int(listener)), mistakes = [Mistake {}; 5]
  for edit mistake in mistakes {
    mistake = Mistake { bias: rng.normal(), stray_voices: least_error * rng.normal() }
  }

  mistakes
}

// The chance that a bid is true.
pub fn Senses.chance_of(self, bid: Bid) -> F64 {
  var enough = 0.0, all = 0.0
  for total in @hand.on(bid.pitch)..=copies_in_pack {
    weight = @weight(bid.pitch, total)
    all += weight
    if total >= bid.count { enough += weight }
  }

  enough / all
}

// The count that seems likeliest, or the lower of two that seem equally likely.
pub fn Senses.likeliest(self, pitch: Pitch) -> Voices {
  claim result >= @hand.on(pitch) and @is_likeliest(pitch, result, copies_in_pack + 1)

  var best = @hand.on(pitch)
  for total in @hand.on(pitch)..=copies_in_pack {
    invariant best >= @hand.on(pitch) and best <= total and @is_likeliest(pitch, best, total)

    if @weight(pitch, total) > @weight(pitch, best) { best = total }
  }

  best
}

// Of the counts below `end`, none outweighs `count`, and no lower one even weighs as much.
spec fn Senses.is_likeliest(self, pitch: Pitch, count: Voices, end: Int) -> Bool {
  every other: Voices {
    if @hand.on(pitch) <= other < end {
      not (@weight(pitch, other) > @weight(pitch, count))
        and not (other < count and @weight(pitch, other) == @weight(pitch, count))
    }
  }
}

// By Bayes' rule, each possible count is weighed by how often it's dealt, and by how well it
// explains what was heard.
fn Senses.weight(self, pitch: Pitch, total: Int) -> F64 {
  @ways_to_deal(pitch, total) * @likelihood(pitch, total)
}

// How many ways the other three hands could bring this pitch up to `total`.
fn Senses.ways_to_deal(self, pitch: Pitch, total: Int) -> F64 {
  hand_size = @hand.voices.sum()
  wanted = total - @hand.on(pitch)
  matching = copies_in_pack - @hand.on(pitch)
  choose(matching, wanted) * choose(pack_size - hand_size - matching, 3 * hand_size - wanted)
}

fn Senses.likelihood(self, pitch: Pitch, total: Int) -> F64 {
  deviation = (F64(total) * @spread).hypot(least_error)
  surprise = (@heard[Int(pitch)] - F64(total)) / deviation

  // The small floor allows for having misheard altogether.
  (-surprise * surprise / 2.0).exp() / deviation + 0.001
}

fn choose(from: Int, count: Int) -> F64 {
  if not (0 <= count <= from) { return 0.0 }
  var ways = 1.0
  for i in 0..count { ways = ways * F64(from - i) / F64(i + 1) }
  ways
}
