// A practice: five deals on one level, in each of which everyone guesses the count of every pitch.
import random { Rng }
import ./cards {
  Card, Chord, Pitch, Voices, chord_of, deal, fits_pack, hand_of, has_hands_of, is_hand_by_hand,
}
import ./gear { Gear }
import ./levels { Level }
import ./miners { Miner }
import ./rivals { Crew }
import ./scores { Score }
import ./stages { Stage }

pub const deals_in_practice = 5

pub type Practice {
  pub readonly level: Level,
  pub readonly crew: Crew,
  cards: List<Card>,
  pub readonly gear: Gear,
  pub readonly guesses: Chord,
  pub readonly stage: Stage = :open,
  pub readonly scores: List<Score> = [],
}
  // The hands and the gear's noise are the level's own, as in a ride.
  claim fits_pack(@cards) and has_hands_of(@cards, @level.hand_size) and @gear.din == @level.din
  // You can't guess fewer than you hold.
  claim every pitch: Pitch { @guesses.on(pitch) >= held_in(@cards, pitch) }
  // A deal has its score once it's settled, and the practice only ends after all five.
  claim match @stage {
    :open | :hushed | :singing => @scores.size < 5
    :settled => 1 <= @scores.size <= 5
    :over => @scores.size == 5
  }
  // The result that's shown is this deal's.
  claim if @stage == :settled {
    @scores.last() is some(score) and is_about(score, @cards, @guesses)
  }

spec fn held_in(cards: [Card], pitch: Pitch) -> Int {
  cards.count(card => card.holder == :you and card.pitch == pitch)
}

// The score has the exact counts of these cards, and these guesses as yours.
spec fn is_about(score: Score, cards: [Card], guesses: Chord) -> Bool {
  score.guess_of(:you) == guesses and every pitch: Pitch {
    score.counts.on(pitch) == cards.count(card => card.pitch == pitch)
  }
}

pub fn Practice.new(level: Level, crew: Crew, edit rng: Rng) -> Practice {
  claim result.level == level and result.crew == crew
  claim result.stage == :open and result.scores.is_empty()
  claim every pitch: Pitch { result.guesses.on(pitch) == held_in(result.cards, pitch) }

  cards = deal(level.hand_size, edit rng)
  guesses = chord_of(hand_of(cards, :you))
  Practice { level, crew, cards, gear: Gear(level.din, edit rng), guesses }
}

// Only claims can use this, so nothing that's drawn can peek.
pub spec fn Practice.all_cards(self) -> [Card] { @cards }

pub fn Practice.your_hand(self) -> List<Card> {
  claim result == @cards.filter(card => card.holder == :you)

  hand_of(@cards, :you)
}

// From 1 to 5.
pub fn Practice.deal_number(self) -> Int {
  if @stage is :settled | :over { @scores.size } else { @scores.size + 1 }
}

pub fn Practice.hum(self) -> Chord {
  claim every pitch: Pitch {
    result.on(pitch) == match @stage {
      :open => @cards.count(card => card.pitch == pitch)
      :hushed => @cards.count(card => card.pitch == pitch and card.holder != :you)
      else => 0
    }
  }

  @stage.hum_of(@cards)
}

pub fn Practice.can_guess(self, pitch: Pitch, count: Voices) -> Bool {
  @stage.is_humming() and count >= @your_hand().count(card => card.pitch == pitch)
}

// Returns false, and changes nothing, if you hold more than that or have already answered.
pub fn Practice.guess(edit self, pitch: Pitch, count: Voices) -> Bool {
  claim result == (old @stage is :open | :hushed and count >= held_in(@cards, pitch))
  claim every other: Pitch {
    @guesses.on(other) == if result and other == pitch { count } else { old @guesses.on(other) }
  }

  claim identical(self, Practice { ..old self, guesses: @guesses })

  if not @can_guess(pitch, count) { return false }
  @guesses.voices[Int(pitch)] = count
  true
}

// Silences your voice, for free, until `resume` or your answer.
pub fn Practice.hush(edit self) -> Bool {
  claim result == (old @stage == :open)
  claim identical(self, Practice { ..old self, stage: if result { :hushed } else { old @stage } })

  if @stage != :open { return false }
  @stage = :hushed
  true
}

pub fn Practice.resume(edit self) {
  claim identical(self, Practice { ..old self, stage: @stage })
  claim @stage == if old @stage == :hushed { Stage.open } else { old @stage }

  if @stage == :hushed { @stage = :open }
}

// Makes your guesses final, and returns their score. A deal can only be answered once.
pub fn Practice.answer(edit self) -> Score? {
  claim (result is none) == (old @stage is not :open | :hushed)
  claim if result is some(score) { @stage == :singing and is_about(score, @cards, @guesses) }
  claim if result is none { identical(self, old self) }
  claim identical(self, Practice { ..old self, stage: @stage })

  if not @stage.is_humming() { return none }
  @stage = :singing
  @score()
}

fn Practice.score(self) -> Score {
  claim is_about(result, @cards, @guesses)

  // A rival's guesses are their own, and owe nothing to yours or to a hush.
  claim every miner: Miner {
    miner == :you or result.guess_of(miner) == rivals.guess(@cards, @gear, miner, @crew)
  }

  var guesses = [@guesses; 4]
  for miner in [Miner.bryn, :mags, :jory] {
    guesses[Int(miner)] = rivals.guess(@cards, @gear, miner, @crew)
  }

  Score { counts: chord_of(@cards), guesses }
}

// The cards in the order that they're sung. It goes round from your left, so your hand comes last.
pub fn Practice.song(self) -> List<Card> {
  // Nothing is given away before your answer, and then every card is sung, once.
  claim if @stage is :open | :hushed { result.is_empty() } else { is_permutation(result, @cards) }
  claim is_hand_by_hand(result)

  if @stage.is_humming() { return [] }
  seating = @level.seating()
  @cards.sorted_by(card => seating.turns_between(seating.left, card.holder))
}

// Ends the singing, and adds the deal to the scores that are shown.
pub fn Practice.settle(edit self) {
  claim if old @stage != :singing { identical(self, old self) }
  claim if old @stage == :singing {
    @stage == :settled and @scores.size == old @scores.size + 1 and @scores.starts_with(old @scores)
  }

  // The rivals' guesses that are shown owe nothing to yours or to a hush.
  claim if old @stage == :singing {
    @scores.last() is some(score) and every miner: Miner {
      miner == :you or score.guess_of(miner) == rivals.guess(@cards, @gear, miner, @crew)
    }
  }

  claim identical(self, Practice { ..old self, stage: @stage, scores: @scores })

  if @stage != :singing { return }
  @scores.push(@score())
  @stage = :settled
}

// Goes on from a settled deal to a new one, or else to the end.
pub fn Practice.go_on(edit self, edit rng: Rng) {
  claim if old @stage != :settled { identical(self, old self) }
  claim @level == old @level and @crew == old @crew and @scores == old @scores
  claim if old @stage == :settled {
    @stage == if @scores.size == 5 { Stage.over } else { :open }
  }

  // The cards and the masking are both drawn afresh, and your guesses start from your new hand.
  claim if old @stage == :settled and @stage == :open {
    last deal(_, _) returned cards and @cards == cards
  }

  claim if old @stage == :settled and @stage == :open {
    last Gear.new(_, _) returned gear and identical(@gear, gear)
  }

  claim if old @stage == :settled and @stage == :open {
    every pitch: Pitch { @guesses.on(pitch) == held_in(@cards, pitch) }
  }

  if @stage != :settled { return }
  if @scores.size == deals_in_practice {
    @stage = :over
  } else {
    self = Practice { ..Practice(@level, @crew, edit rng), scores: @scores }
  }
}

// In all the deals that have been settled.
pub fn Practice.misses(self, miner: Miner) -> Int { @scores.sum(score => score.misses(miner)) }

// Miners with equal misses share a place.
pub fn Practice.place(self, miner: Miner) -> Int {
  claim (result == 1) == every other: Miner { @misses(other) >= @misses(miner) }

  1 + Miner.all.count(other => @misses(other) < @misses(miner))
}

// Fewer misses always have a better place, and as many have the same.
pub proof fn places_follow_misses(practice: Practice, a: Miner, b: Miner) {
  claim (practice.place(a) < practice.place(b)) == (practice.misses(a) < practice.misses(b))

  ranks_follow_totals(Miner.all.map(miner => practice.misses(miner)), a, b)
}

// This is about plain totals, so that the prover needn't look into how misses are added up.
proof fn ranks_follow_totals(totals: [Int], a: Miner, b: Miner) {
  require totals.size == 4

  spec ahead_of_a = Miner.all.count(other => totals[Int(other)] < totals[Int(a)])
  spec ahead_of_b = Miner.all.count(other => totals[Int(other)] < totals[Int(b)])
  claim (ahead_of_a < ahead_of_b) == (totals[Int(a)] < totals[Int(b)])
}

pub fn Practice.standings(self) -> List<Miner> {
  claim is_permutation(result, Miner.all)
  claim every i in 1..result.size { @misses(result[i - 1]) <= @misses(result[i]) }

  Miner.all.sorted_by(miner => @place(miner))
}
