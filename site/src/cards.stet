// The pack, the deal, and the hum that the dealt cards make.
import random { Rng }
import ./miners { Miner }

// The pitches, from low to high, make an A minor ninth. None is an overtone of another, so one
// pitch never lends its strength to a higher one.
pub table Pitch | label: Str | hertz: F64 {
  coal          | "Coal"     | 220.0
  iron          | "Iron"     | 261.63
  copper        | "Copper"   | 329.63
  silver        | "Silver"   | 392.0
  gold          | "Gold"     | 493.88
}

pub const copies_in_pack = 8
pub const pack_size = 5 * copies_in_pack

pub type HandSize = Int where 2 <= it <= 5
pub data Card { holder: Miner, pitch: Pitch }

// How many voices there are on each pitch.
pub data Chord { voices: [Size; 5] = [0; 5] }

pub fn Chord.on(self, pitch: Pitch) -> Size { @voices[Int(pitch)] }

// Deals each miner a hand from a freshly shuffled pack, and sorts it from low to high.
pub fn deal(hand_size: HandSize, edit rng: Rng) -> List<Card> {
  var pack = List<Pitch>()
  for pitch in Pitch.all { pack.grow_by(copies_in_pack, pitch) }
  rng.shuffle(edit pack)

  var cards = List.filled_by(4 * hand_size, i => Card { holder: Miner.all[i % 4], pitch: pack[i] })
  cards.sort_by(card => Int(card.pitch))
  cards
}

pub fn hand_of(cards: [Card], miner: Miner) -> List<Card> {
  claim every card in result { card.holder == miner }
  claim result.size == cards.count(card => card.holder == miner)

  cards.filter(card => card.holder == miner)
}

// Gives each card one voice, on its own pitch.
pub fn chord_of(cards: [Card]) -> Chord {
  claim every pitch: Pitch { result.on(pitch) == cards.count(card => card.pitch == pitch) }

  var chord = Chord {}
  for card in cards { chord.voices[Int(card.pitch)] += 1 }
  chord
}
