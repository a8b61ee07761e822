import ./bids { Bid }

fn you_challenge_mags(found: Size) -> Showdown {
  Showdown { claimant: :mags, bid: Bid { count: 3, pitch: :iron }, challenger: :you, found }
}

test of_count {
  you_challenge_mags(0) => "There's no Iron, so the claim of 3 falls."
  you_challenge_mags(1) => "There's 1 Iron, so the claim of 3 falls."
  you_challenge_mags(3) => "There are 3 Iron, so the claim of 3 stands."
}

fn payment(found: Size, paid: Size, pot: Size) -> Text {
  of_payment(Outcome { level: :sump, showdown: you_challenge_mags(found), paid, pot })
}

test payment {
  2, 3, 0 => "Mags pays you 3 pence."
  4, 1, 2 => "You pay Mags 1 penny. Mags takes the hush money too, 2 pence."
  2, 0, 1 => "Mags can't pay you a penny. You take the hush money too, 1 penny."
}

test of_winners {
  [Miner.you], "ride"                         => "You win the ride."
  [Miner.mags], "practice"                    => "Mags wins the practice."
  [Miner.you, Miner.bryn, Miner.jory], "ride" => "You, Bryn and Jory share the win."
}
