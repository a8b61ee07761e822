// The sounds that mark what happens, so that a round can be followed by ear.
import ../bids { Bid }
import ../cards { Card, Pitch }
import ../miners { Miner, Seating }
import ./tones { Tone }

pub type Cue = knocks(Miner, Bid) | bell | sung(Card) | penny | won | lost | daylight

pub fn Cue.tones(self, seating: Seating) -> List<Tone> {
  match self {
    :knocks(miner, bid) => knocks(bid, pan_of(miner, seating))
    :bell => strike(830.0, 0.0, 1.1) + strike(830.0, 0.22, 1.4)
    :sung(card) => sing(card, pan_of(card.holder, seating))
    :penny => strike(2640.0, 0.0, 0.2) + strike(3140.0, 0.07, 0.3)
    :won => chime([:coal, :copper, :gold], 2.0)
    :lost => chime([:copper, :iron, :coal], 1.0)
    :daylight => chime(Pitch.all, 1.0)
      + chime(Pitch.all, 2.0).map(tone => Tone { ..tone, delay: tone.delay + 0.65 })
  }
}

fn pan_of(miner: Miner, seating: Seating) -> F64 {
  if miner == seating.left { -0.75 } else if miner == seating.right { 0.75 } else { 0.0 }
}

// A claim is rapped on the bars, once for each card. It's two octaves above its pitch, where it
// can't be mistaken for part of the hum.
fn knocks(bid: Bid, pan: F64) -> List<Tone> {
  List.filled_by(bid.count, i => Tone {
    hertz: 4.0 * bid.pitch.hertz,
    height: 0.06,
    delay: 0.15 * F64(i),
    release: 0.16,
    pan,
  })
}

// The strengths of the harmonics in each miner's open voice.
table timbre_of(miner: Miner) -> [F64; 5] {
  :you  => [1.0, 0.5, 0.3, 0.1, 0.05]
  :bryn => [0.9, 0.8, 0.15, 0.05, 0.0]
  :mags => [1.0, 0.2, 0.05, 0.15, 0.2]
  :jory => [0.7, 0.45, 0.6, 0.35, 0.1]
}

fn sing(card: Card, pan: F64) -> List<Tone> {
  timbre = timbre_of(card.holder)
  List.filled_by(timbre.size, i => Tone {
    hertz: F64(i + 1) * card.pitch.hertz,
    height: 0.11 * timbre[i],
    attack: 0.04,
    hold: 0.14,
    release: 0.18,
    pan,
    vibrato: 0.06 * F64(i + 1),
  })
}

// Struck metal has overtones that aren't whole multiples of its pitch.
fn strike(hertz: F64, delay: F64, release: F64) -> List<Tone> {
  [
    Tone { hertz, height: 0.09, delay, release },
    Tone { hertz: 2.4 * hertz, height: 0.04, delay, release: release / 2.0 },
    Tone { hertz: 3.9 * hertz, height: 0.02, delay, release: release / 4.0 },
  ]
}

fn chime(pitches: [Pitch], scale: F64) -> List<Tone> {
  List.filled_by(pitches.size, i => Tone {
    hertz: scale * pitches[i].hertz,
    height: 0.11,
    delay: 0.13 * F64(i),
    attack: 0.01,
    release: 1.2,
  })
}
