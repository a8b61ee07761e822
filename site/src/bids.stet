// The claims that miners make. The code calls one a bid, since Stet has its own use for "claim".
import ./cards { Pitch, Voices, copies_in_pack }

pub type Count = Int where 1 <= it <= copies_in_pack

// Says that the four hands hold at least `count` cards of this pitch between them.
pub data Bid { count: Count, pitch: Pitch }

// There's no bid for a count of 0.
pub fn bid_of(pitch: Pitch, count: Voices) -> Bid? { Bid { count: try Count.of(count), pitch } }

pub fn Bid.label(self) -> Text { "{@count} {@pitch.label}" }

// A bid's place among all the bids, from 0 for one Coal to 39 for eight Gold.
pub fn Bid.rank(self) -> Int { (@count - 1) * Pitch.all.size + Int(@pitch) }

// Any bid may open a round, when there's no `last` one.
pub fn Bid.beats(self, last: Bid?) -> Bool {
  claim result == match last {
    none => true
    some(other) =>
      @count > other.count or (@count == other.count and @pitch.hertz > other.pitch.hertz)
  }

  other = last else return true
  @rank() > other.rank()
}

// The lowest bid on this pitch that may follow `last`, if there's still one.
pub fn least_raise(pitch: Pitch, last: Bid?) -> Bid? {
  claim if result is some(bid) { bid.pitch == pitch and bid.beats(last) }
  claim every other: Bid {
    if other.pitch == pitch and other.beats(last) {
      result is some(bid) and bid.count <= other.count
    }
  }

  other = last else return Bid { count: 1, pitch }
  count = if Int(pitch) > Int(other.pitch) { other.count } else { other.count + 1 }
  Bid { count: try Count.of(count), pitch }
}

pub fn lowest_raise(last: Bid?) -> Bid? {
  Pitch.all.filter_map(pitch => least_raise(pitch, last)).min_by(bid => bid.rank())
}

// Moves a pick across the pitches or up and down the counts, and keeps it among the bids that beat
// `last`. With nothing picked yet, it starts from the lowest of them.
pub fn step(picked: Bid?, across: Int, up: Int, last: Bid?) -> Bid? {
  claim if result is some(bid) { bid.beats(last) }

  from = picked else return lowest_raise(last)
  pitch = try Pitch.all.get(Int(from.pitch) + across)
  least = try least_raise(pitch, last)
  Bid { count: try Count.of(max(from.count + up, least.count)), pitch }
}

test "a raise has more cards, or as many of a higher pitch" {
  last = Bid { count: 3, pitch: :copper }
  expect Pitch.all.map(pitch => least_raise(pitch, last)?.count else 0) == [4, 4, 4, 3, 3]
  expect not last.beats(last)
  expect not Bid { count: 2, pitch: :gold }.beats(last)
}

test "nothing beats eight Gold" (pitch: Pitch) {
  expect least_raise(pitch, Bid { count: 8, pitch: :gold }) is none
}

test "a pick stays on the board, and climbs over the bids that have been passed" {
  last = Bid { count: 3, pitch: :copper }
  three_silver = Bid { count: 3, pitch: :silver }
  expect step(none, 0, 1, last) == three_silver
  expect step(three_silver, -1, 0, last) == Bid { count: 4, pitch: :copper }
  expect step(three_silver, 0, -1, last) == three_silver
  expect step(Bid { count: 8, pitch: :coal }, 0, 1, last) is none
  expect step(Bid { count: 8, pitch: :coal }, -1, 0, last) is none
}
