// The four miners in the cage, and where they stand.

pub table Miner | label: Str | reputation: Str {
  you           | "You"      | ""
  bryn          | "Bryn"     | "Half deaf, and trusts nobody"
  mags          | "Mags"     | "The best ear in the pit"
  jory          | "Jory"     | "Bluffs for the fun of it"
}

// The rivals shuffle round one place at each landing, so that you challenge, and are challenged
// by, each of them equally often.
pub table Seating | left: Miner | across: Miner | right: Miner {
  first           | :bryn       | :mags         | :jory
  second          | :mags       | :jory         | :bryn
  third           | :jory       | :bryn         | :mags
}

// The miners in the order that they speak, starting from you.
pub fn Seating.order(self) -> [Miner; 4] { [:you, @left, @across, @right] }

pub fn Seating.after(self, miner: Miner) -> Miner {
  claim result != miner

  if miner == :you { return @left }
  if miner == @left { return @across }
  if miner == @across { @right } else { :you }
}

// How many turns after `from` it is that `miner` speaks.
pub fn Seating.turns_between(self, from: Miner, miner: Miner) -> Int {
  if miner == from { return 0 }
  if miner == @after(from) { return 1 }
  if @after(miner) == from { 3 } else { 2 }
}

// Nobody is ever skipped: every miner's turn comes within three turns of anyone else's.
claim every seating: Seating {
  every from: Miner {
    every miner: Miner {
      next = seating.after(from)
      [from, next, seating.after(next), seating.after(seating.after(next))].has(miner)
    }
  }
}

test "the turn passes from left to right, and then back to you" {
  for seating in Seating.all {
    order = seating.order()
    for place, miner in order { expect seating.after(miner) == order[(place + 1) % 4] }
  }
}
