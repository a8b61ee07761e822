// A whole game: nine rounds on the way up the shaft, and the pennies that change hands in them.
import json { Json }
import random { Rng }
import ./cards { Chord, Pitch, chord_of, deal, has_hands_of }
import ./gear { Gear }
import ./levels { Level }
import ./miners { Miner }
import ./round { Call, Move, Round, Showdown }
import ./stages { Stage }

pub const starting_purse = 20
pub const hush_price = 1

// The loser paid `paid`, and the winner also took `pot`, which is what you had spent on hushing.
pub data Outcome { level: Level, showdown: Showdown, paid: Size, pot: Size }

// How much richer a round left this miner, counting any hushes that they paid for.
pub fn Outcome.gain_of(self, miner: Miner) -> Int {
  won = if miner == @showdown.winner() { @paid + @pot } else { 0 }
  lost = if miner == @showdown.loser() { @paid } else { 0 }
  won - lost - if miner == :you { @pot } else { 0 }
}

pub type Ride {
  pub readonly level: Level,
  pub readonly round: Round,
  pub readonly gear: Gear,
  pub readonly stage: Stage = :open,
  pub readonly pot: Size = 0,
  pub readonly outcomes: List<Outcome> = [],
  purses: [Size; 4] = [starting_purse; 4],
}
  // No penny is ever made or lost, and since a purse is a Size, nobody is ever in debt.
  claim @purses[0] + @purses[1] + @purses[2] + @purses[3] + @pot == 4 * starting_purse
  // The outcomes account for every penny that each miner has won or lost. The pot came from you.
  claim every miner in Miner.all {
    @purses[Int(miner)] + (if miner == :you { @pot } else { 0 })
      == starting_purse + @outcomes.sum(outcome => outcome.gain_of(miner))
  }
  // There's always a penny in the pot while you're silent.
  claim if @stage == :hushed { @pot >= hush_price }
  // No pennies are left lying in the pot after a showdown.
  claim if @stage is :settled | :over { @pot == 0 }
  claim (@round.showdown is none) == (@stage is :open | :hushed)
  // The hands, the seating and the gear's noise are always the level's own.
  claim has_hands_of(@round.all_cards(), @level.hand_size)
  claim @round.seating == @level.seating() and @gear.din == @level.din
  // Each level is played once, from the bottom up, and the ride only ends after all nine.
  claim @outcomes.size == Int(@level) + if @stage is :settled | :over { 1 } else { 0 }
  claim every i, outcome in @outcomes { Int(outcome.level) == i }
  claim if @stage == :over { @outcomes.size == 9 }
  // The verdict that's announced is about this round's showdown.
  claim if @stage is :settled | :over { @outcomes.last()?.showdown == @round.showdown }

// A ride that breaks any of those claims is refused as it's read.
pub Ride is Json

fn deal_round(level: Level, opener: Miner, edit rng: Rng) -> Round {
  Round(deal(level.hand_size, edit rng), level.seating(), opener)
}

pub fn Ride.new(edit rng: Rng) -> Ride {
  claim result.level == :sump and result.stage == :open
  claim result.round.turn == :you and result.round.calls.is_empty()
  claim every miner: Miner { result.purse(miner) == 20 }

  Ride {
    level: :sump,
    round: deal_round(:sump, :you, edit rng),
    gear: Gear(Level.sump.din, edit rng),
  }
}

pub fn Ride.purse(self, miner: Miner) -> Size { @purses[Int(miner)] }

pub fn Ride.is_humming(self) -> Bool {
  // Nothing but a challenge stops the hum.
  claim result == (@round.showdown is none)

  @stage.is_humming()
}

pub fn Ride.hum(self) -> Chord {
  claim every pitch: Pitch {
    result.on(pitch) == match @stage {
      :open => @round.all_cards().count(card => card.pitch == pitch)
      :hushed => @round.all_cards().count(card => card.pitch == pitch and card.holder != :you)
      else => 0
    }
  }

  @stage.hum_of(@round.all_cards())
}

pub fn Ride.can_hush(self) -> Bool { @stage == :open and @purse(:you) >= hush_price }

// Puts your penny in the pot, and silences your voice until `resume` or the next move.
pub fn Ride.hush(edit self) -> Bool {
  claim result == (old @stage == :open and old @purse(:you) >= 1)
  claim if not result { identical(self, old self) }
  claim if result { @stage == :hushed and @purse(:you) == old @purse(:you) - 1 }
  claim every miner: Miner { miner == :you or @purse(miner) == old @purse(miner) }
  claim identical(self, Ride { ..old self, stage: @stage, pot: @pot, purses: @purses })

  if not @can_hush() { return false }
  @purses[Int(Miner.you)] -= hush_price
  @pot += hush_price
  @stage = :hushed
  true
}

pub fn Ride.resume(edit self) {
  claim identical(self, Ride { ..old self, stage: @stage })
  claim @stage == if old @stage == :hushed { Stage.open } else { old @stage }

  if @stage == :hushed { @stage = :open }
}

// Returns false, and changes nothing, if the round doesn't allow the move.
pub fn Ride.play(edit self, miner: Miner, move: Move) -> Bool {
  claim result == old @round.allows(miner, move)
  claim if not result { identical(self, old self) }
  claim if result {
    match move {
      :raise(bid) => @stage == :open and @round.calls == old @round.calls + [Call { miner, bid }]
      :challenge => @stage == :singing and @round.calls == old @round.calls
    }
  }

  claim @round.all_cards() == old @round.all_cards()
  claim identical(self, Ride { ..old self, round: @round, stage: @stage })

  if not @round.play(miner, move) { return false }
  @stage = if move == :challenge { :singing } else { :open }
  true
}

// The loser of the showdown pays the winner the stake, or all that they have if that's less. The
// winner takes the pot too.
pub fn Ride.settle(edit self) {
  claim if old @stage != :singing { identical(self, old self) }
  claim identical(@round, old @round) and @level == old @level
  claim if old @stage == :singing and @round.showdown is some(showdown) {
    owed = min(@level.stake, old @purse(showdown.loser()))
    @stage == :settled and every miner: Miner {
      @purse(miner) - old @purse(miner)
        == if miner == showdown.winner() {
          owed + old @pot
        } else if miner == showdown.loser() {
          -owed
        } else {
          0
        }
    }
  }

  if @stage != :singing { return }
  showdown = @round.showdown else panic("the singing only starts after a challenge")
  paid = min(@level.stake, @purse(showdown.loser()))
  @outcomes.push(Outcome { level: @level, showdown, paid, pot: @pot })
  @purses[Int(showdown.loser())] -= paid
  @purses[Int(showdown.winner())] += paid + @pot
  @pot = 0
  @stage = :settled
}

// Goes up from a settled round to the next level, where its loser opens, or else to the surface.
pub fn Ride.climb(edit self, edit rng: Rng) {
  claim if old @stage != :settled { identical(self, old self) }
  claim @purses == old @purses and @outcomes == old @outcomes
  claim if old @stage == :settled and @outcomes.size == 9 { @stage == :over }
  claim if old @stage == :settled and @outcomes.size < 9 {
    @stage == :open
      and Int(@level) == Int(old @level) + 1
      and @round.calls.is_empty()
      and @round.turn == old @round.showdown?.loser()
  }

  // The cards and the masking are both drawn afresh.
  claim if @level != old @level {
    last deal(_, _) returned cards and @round.all_cards() == cards
  }

  claim if @level != old @level { last Gear.new(_, _) returned gear and identical(@gear, gear) }

  if @stage != :settled { return }
  showdown = @round.showdown else panic("a settled round has had its showdown")
  if @level.above() is some(level) {
    @level = level
    @round = deal_round(level, showdown.loser(), edit rng)
    @gear = Gear(level.din, edit rng)
    @stage = :open
  } else {
    @stage = :over
  }
}

// Miners with equal purses share a place.
pub fn Ride.place(self, miner: Miner) -> Int {
  claim (result == 1) == every other: Miner { @purse(other) <= @purse(miner) }

  1 + Miner.all.count(other => @purse(other) > @purse(miner))
}

// A fuller purse always has a better place, and an equal one has the same.
pub proof fn places_follow_purses(ride: Ride, a: Miner, b: Miner) {
  claim (ride.place(a) < ride.place(b)) == (ride.purse(a) > ride.purse(b))
}

pub fn Ride.standings(self) -> List<Miner> {
  claim is_permutation(result, Miner.all)
  claim every i in 1..result.size { @purse(result[i - 1]) >= @purse(result[i]) }

  Miner.all.sorted_by(miner => @place(miner))
}
