// How the guesses about one deal compare with its cards.
import ./cards { Chord, Pitch }
import ./miners { Miner }

// `guesses` has a Chord for each miner.
pub data Score { counts: Chord, guesses: [Chord; 4] }

pub fn Score.guess_of(self, miner: Miner) -> Chord { @guesses[Int(miner)] }

// How far out a miner's five guesses are, added up.
pub fn Score.misses(self, miner: Miner) -> Int {
  // Only a perfect answer has no misses, so too many of one pitch never makes up for too few of
  // another.
  claim result >= 0
  claim (result == 0) == every pitch: Pitch { @guess_of(miner).on(pitch) == @counts.on(pitch) }

  Pitch.all.sum(pitch => (@guess_of(miner).on(pitch) - @counts.on(pitch)).abs())
}
