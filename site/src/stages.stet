// What happens to a deal, whether it's a round of a ride or part of a practice.
import ./cards { Card, Chord, chord_of, fits_pack }

// A deal is `open` while it's hummed, which a hush may interrupt. It goes on to `singing` at a
// challenge or an answer, and is `settled` once it has been paid for or scored. After the last
// deal, the whole ride or practice is `over`.
pub type Stage = open | hushed | singing | settled | over

pub fn Stage.is_humming(self) -> Bool { self is :open | :hushed }

// The hum has one voice for each card in play, apart from your own while you're hushed.
pub fn Stage.hum_of(self, cards: [Card]) -> Chord {
  proved require fits_pack(cards)

  match self {
    :open => chord_of(cards)
    :hushed => chord_of(cards.filter(card => card.holder != :you))
    else => Chord {}
  }
}

// The ways that a deal moves from stage to stage, other than by a claim, a challenge or an answer.
// A step does nothing at a stage that it doesn't apply to.
pub type Step = hush | end_hush | settle | go_on
