// One round: a deal, the rising claims that are made about it, and the showdown that ends it.
import json { Json }
import ./bids { Bid }
import ./cards { Card, fits_pack, hand_of, is_hand_by_hand }
import ./miners { Miner, Seating }

pub data Call { miner: Miner, bid: Bid }
pub type Move = raise(Bid) | challenge

// `found` is how many cards of the bid's pitch there really were.
pub data Showdown { claimant: Miner, bid: Bid, challenger: Miner, found: Size }

pub fn Showdown.bid_stands(self) -> Bool { @found >= @bid.count }

pub fn Showdown.winner(self) -> Miner {
  claim result == if @found < @bid.count { @challenger } else { @claimant }

  if @bid_stands() { @claimant } else { @challenger }
}

pub fn Showdown.loser(self) -> Miner {
  claim result == if @found < @bid.count { @claimant } else { @challenger }

  if @bid_stands() { @challenger } else { @claimant }
}

pub type Round {
  cards: List<Card>,
  pub readonly seating: Seating,
  pub readonly turn: Miner,
  pub readonly calls: List<Call> = [],
  pub readonly showdown: Showdown? = none,
}
  claim fits_pack(@cards)
  // Every claim is higher than the one before it.
  claim every i in 1..@calls.size { @calls[i].bid.beats(@calls[i - 1].bid) }
  // Each claim is answered by the next miner round.
  claim if @calls.last() is some(call) { @turn == @seating.after(call.miner) }
  // A showdown is about the last claim, and has the exact count of its pitch in all four hands.
  claim if @showdown is some(showdown) {
    @calls.last() == some(Call { miner: showdown.claimant, bid: showdown.bid })
      and showdown.challenger == @turn
      and showdown.found == @cards.count(card => card.pitch == showdown.bid.pitch)
  }

pub Round is Json

pub fn Round.new(take cards: List<Card>, seating: Seating, opener: Miner) -> Round {
  proved require fits_pack(cards)

  Round { cards, seating, turn: opener }
}

// package.stet keeps this to the rules and the rivals' ears, so nothing that's drawn can peek.
pub fn Round.all_cards(self) -> [Card] { @cards }

pub fn Round.your_hand(self) -> List<Card> {
  claim result == @cards.filter(card => card.holder == :you)

  hand_of(@cards, :you)
}

pub fn Round.last_bid(self) -> Bid? { @calls.last()?.bid }

pub fn Round.allows(self, miner: Miner, move: Move) -> Bool {
  if @showdown is not none or miner != @turn { return false }
  match move {
    :raise(bid) => bid.beats(@last_bid())
    :challenge => not @calls.is_empty()
  }
}

// Returns false, and changes nothing, if the move isn't allowed.
pub fn Round.play(edit self, miner: Miner, move: Move) -> Bool {
  claim result
    == (old @showdown is none and miner == old @turn and match move {
      :raise(bid) => bid.beats(old @calls.last()?.bid)
      :challenge => old @calls.size > 0
    })

  claim if not result { identical(self, old self) }
  claim if result {
    match move {
      :raise(bid) => @calls == old @calls + [Call { miner, bid }] and @showdown is none
      :challenge => @calls == old @calls and @showdown?.challenger == miner
    }
  }

  // Nobody's cards change once they're dealt.
  claim @cards == old @cards and @seating == old @seating

  if not @allows(miner, move) { return false }
  match move {
    :raise(bid) => {
      @calls.push(Call { miner, bid })
      @turn = @seating.after(miner)
    }
    :challenge => {
      last = @calls[@calls.size - 1]
      found = @cards.count(card => card.pitch == last.bid.pitch)
      @showdown = Showdown { claimant: last.miner, bid: last.bid, challenger: miner, found }
    }
  }

  true
}

// The cards in the order that a showdown sings them. It goes round from the challenger, so the
// claimant's hand comes last.
pub fn Round.song(self) -> List<Card> {
  // Nothing is given away before a challenge, and then every card is sung, once.
  claim if @showdown is none { result.is_empty() } else { is_permutation(result, @cards) }
  claim is_hand_by_hand(result)

  if @showdown is none { return [] }
  @cards.sorted_by(card => @seating.turns_between(@turn, card.holder))
}

// The miner who counted right never loses, and nobody plays against themselves.
pub proof fn truth_wins(round: Round, showdown: Showdown) {
  require round.showdown == showdown

  spec is_true = round.cards.count(card => card.pitch == showdown.bid.pitch) >= showdown.bid.count
  claim (showdown.loser() == showdown.claimant) == not is_true
  claim showdown.winner() != showdown.loser()
}
