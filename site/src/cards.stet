// The pack, the deal, and the hum that the dealt cards make.
import random { Rng }
import ./miners { Miner }

// The pitches, from low to high, make an A minor ninth. None is an overtone of another, so one
// pitch never lends its strength to a higher one.
pub table Pitch | label: Str | hertz: F64 {
  coal          | "Coal"     | 220.0
  iron          | "Iron"     | 261.63
  copper        | "Copper"   | 329.63
  silver        | "Silver"   | 392.0
  gold          | "Gold"     | 493.88
}

pub const copies_in_pack = 8
pub const pack_size = 5 * copies_in_pack

pub type HandSize = Int where 2 <= it <= 5
pub data Card { holder: Miner, pitch: Pitch }

// A choir has one voice for each copy in the pack, so it couldn't sing any more than this.
pub type Voices = Int where 0 <= it <= copies_in_pack

// How many voices there are on each pitch.
pub data Chord { voices: [Voices; 5] = [0; 5] }

pub fn Chord.on(self, pitch: Pitch) -> Voices { @voices[Int(pitch)] }

// These cards could all have come from one pack.
pub spec fn fits_pack(cards: [Card]) -> Bool {
  every pitch in Pitch.all { cards.count(card => card.pitch == pitch) <= copies_in_pack }
}

pub spec fn has_hands_of(cards: [Card], hand_size: Int) -> Bool {
  every miner in Miner.all { cards.count(card => card.holder == miner) == hand_size }
}

// Each hand comes by itself, with nobody else's card in the middle of it.
pub spec fn is_hand_by_hand(cards: [Card]) -> Bool {
  every last in 0..cards.size {
    every first in 0..last {
      if cards[first].holder == cards[last].holder {
        every between in first..last { cards[between].holder == cards[last].holder }
      }
    }
  }
}

// Deals each miner a hand from a freshly shuffled pack, and sorts it from low to high.
pub fn deal(hand_size: HandSize, edit rng: Rng) -> List<Card> {
  claim has_hands_of(result, hand_size) and fits_pack(result)
  claim every i in 1..result.size { Int(result[i - 1].pitch) <= Int(result[i].pitch) }

  pack = shuffled_pack(edit rng)
  var cards = List<Card>()
  for i in 0..4 * hand_size {
    invariant every miner: Miner {
      cards.count(card => card.holder == miner) == (i + 3 - Int(miner)) / 4
    }

    invariant every pitch: Pitch {
      cards.count(card => card.pitch == pitch) == pack[..i].count(it => it == pitch)
    }

    cards.push(Card { holder: Miner.all[i % 4], pitch: pack[i] })
  }

  cards.sort_by(card => Int(card.pitch))
  cards
}

fn shuffled_pack(edit rng: Rng) -> List<Pitch> {
  claim result.size == 40
  claim every pitch: Pitch { result.count(it => it == pitch) == 8 }

  var pack = List<Pitch>()
  for i, pitch in Pitch.all {
    invariant every other: Pitch {
      pack.count(it => it == other) == if Int(other) < i { copies_in_pack } else { 0 }
    }

    pack.grow_by(copies_in_pack, pitch)
  }

  rng.shuffle(edit pack)
  pack
}

pub fn hand_of(cards: [Card], miner: Miner) -> List<Card> {
  claim every card in result { card.holder == miner }
  claim result.size == cards.count(card => card.holder == miner)
  claim every pitch: Pitch {
    result.count(card => card.pitch == pitch)
      == cards.count(card => card.holder == miner and card.pitch == pitch)
  }

  cards.filter(card => card.holder == miner)
}

// Gives each card one voice, on its own pitch.
pub fn chord_of(cards: [Card]) -> Chord {
  proved require fits_pack(cards)
  claim every pitch: Pitch { result.on(pitch) == cards.count(card => card.pitch == pitch) }

  prove every pitch: Pitch { cards.count(card => card.pitch == pitch) <= copies_in_pack }
  var chord = Chord {}
  for card in cards { chord.voices[Int(card.pitch)] += 1 }
  chord
}
