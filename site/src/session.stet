// A ride or a practice, which sound and look alike until it comes to claims or guesses. The page
// asks a Session what it needs to know, and only looks at which it is to draw a different view.
import ./bids { bid_of }
import ./cards { Card, Chord, Pitch, Voices, chord_of }
import ./gear { Gear }
import ./levels { Level }
import ./miners { Miner }
import ./practice { Practice }
import ./ride { Ride, hush_price }
import ./round { Round }
import ./stages { Stage }

pub type Session = ride(Ride) | practice(Practice)

pub spec fn Session.all_cards(self) -> [Card] {
  match self {
    :ride(ride) => ride.round.all_cards()
    :practice(practice) => practice.all_cards()
  }
}

pub fn Session.stage(self) -> Stage {
  match self {
    :ride(ride) => ride.stage
    :practice(practice) => practice.stage
  }
}

pub fn Session.level(self) -> Level {
  match self {
    :ride(ride) => ride.level
    :practice(practice) => practice.level
  }
}

pub fn Session.gear(self) -> Gear {
  match self {
    :ride(ride) => ride.gear
    :practice(practice) => practice.gear
  }
}

// A practice has no round, since it has no claims or turns.
pub fn Session.round(self) -> Round? {
  if self is :ride(ride) { ride.round } else { none }
}

// A practice has no turns, so it waits for you for as long as it's hummed.
pub fn Session.waits_for_you(self) -> Bool {
  @stage().is_humming() and if self is :ride(ride) { ride.round.turn == :you } else { true }
}

// A practice ends on the level where it began.
pub fn Session.is_at_surface(self) -> Bool { self is :ride(ride) and ride.stage == :over }

// A practice has no pennies.
pub fn Session.purse(self, miner: Miner) -> Size? {
  if self is :ride(ride) { ride.purse(miner) } else { none }
}

pub fn Session.pot(self) -> Size {
  if self is :ride(ride) { ride.pot } else { 0 }
}

pub fn Session.price_of_hush(self) -> Size {
  if self is :ride(_) { hush_price } else { 0 }
}

pub fn Session.can_hush(self) -> Bool {
  if self is :ride(ride) { ride.can_hush() } else { @stage() == :open }
}

// Who has named a number on the board, and whether it's the claim or the answer that stands.
pub data Mark { miner: Miner, is_standing: Bool }

pub fn Session.mark_on(self, pitch: Pitch, count: Voices) -> Mark? {
  match self {
    :ride(ride) => {
      call = try ride.round.calls.first_where(it => it.bid == bid_of(pitch, count))
      Mark { miner: call.miner, is_standing: call.bid == ride.round.last_bid() }
    }
    :practice(practice) => {
      is_answer = not practice.stage.is_humming() and practice.guesses.on(pitch) == count
      if is_answer { Mark { miner: :you, is_standing: true } } else { none }
    }
  }
}

pub fn Session.place(self, miner: Miner) -> Int {
  match self {
    :ride(ride) => ride.place(miner)
    :practice(practice) => practice.place(miner)
  }
}

pub fn Session.standings(self) -> List<Miner> {
  match self {
    :ride(ride) => ride.standings()
    :practice(practice) => practice.standings()
  }
}

pub fn Session.your_hand(self) -> List<Card> {
  claim result == @all_cards().filter(card => card.holder == :you)

  match self {
    :ride(ride) => ride.round.your_hand()
    :practice(practice) => practice.your_hand()
  }
}

pub fn Session.hum(self) -> Chord {
  claim every pitch: Pitch {
    result.on(pitch) == match @stage() {
      :open => @all_cards().count(card => card.pitch == pitch)
      :hushed => @all_cards().count(card => card.pitch == pitch and card.holder != :you)
      else => 0
    }
  }

  match self {
    :ride(ride) => ride.hum()
    :practice(practice) => practice.hum()
  }
}

pub fn Session.song(self) -> List<Card> {
  claim if @stage().is_humming() { result.is_empty() } else { is_permutation(result, @all_cards()) }

  match self {
    :ride(ride) => ride.round.song()
    :practice(practice) => practice.song()
  }
}

// The whole hum of a deal that's settled, when all of its cards are face up.
pub fn Session.face_up(self) -> Chord? {
  claim (result is none) == (@stage() != :settled)
  claim if result is some(chord) {
    every pitch: Pitch {
      chord.on(pitch) == @all_cards().count(card => card.pitch == pitch)
    }
  }

  if @stage() == :settled { chord_of(@song()) } else { none }
}
