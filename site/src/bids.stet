// The claims that miners make. The code calls one a bid, since Stet has its own use for "claim".
import ./cards { Pitch, copies_in_pack }

pub type Count = Int where 1 <= it <= copies_in_pack

// Says that the four hands hold at least `count` cards of this pitch between them.
pub data Bid { count: Count, pitch: Pitch }

pub fn Bid.label(self) -> Text { "{@count} {@pitch.label}" }

// A bid's place among all the bids, from 0 for one Coal to 39 for eight Gold.
pub fn Bid.rank(self) -> Int { (@count - 1) * Pitch.all.size + Int(@pitch) }

// Any bid may open a round, when there's no `last` one.
pub fn Bid.beats(self, last: Bid?) -> Bool {
  claim result == match last {
    none => true
    some(other) =>
      @count > other.count or (@count == other.count and @pitch.hertz > other.pitch.hertz)
  }

  other = last else return true
  @rank() > other.rank()
}

// The lowest bid on this pitch that may follow `last`, if there's still one.
pub fn least_raise(pitch: Pitch, last: Bid?) -> Bid? {
  claim if result is some(bid) { bid.pitch == pitch and bid.beats(last) }
  claim every other: Bid {
    if other.pitch == pitch and other.beats(last) {
      result is some(bid) and bid.count <= other.count
    }
  }

  other = last else return Bid { count: 1, pitch }
  count = if Int(pitch) > Int(other.pitch) { other.count } else { other.count + 1 }
  Bid { count: try Count.of(count), pitch }
}

test "a raise has more cards, or as many of a higher pitch" {
  last = Bid { count: 3, pitch: :copper }
  expect Pitch.all.map(pitch => least_raise(pitch, last)?.count else 0) == [4, 4, 4, 3, 3]
  expect not last.beats(last)
  expect not Bid { count: 2, pitch: :gold }.beats(last)
}

test "nothing beats eight Gold" (pitch: Pitch) {
  expect least_raise(pitch, Bid { count: 8, pitch: :gold }) is none
}
