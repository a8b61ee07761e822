// What you hear of a ride or a practice, given where your attention is.
import ./audio/synth { Scene }
import ./bids { Bid }
import ./cards { Chord, Pitch }
import ./session { Session }

// You can take in the whole hum, lean toward one pitch of it, or shut it out and imagine how a
// claim would sound if it were exactly right.
pub type Attention = open | leaning(Pitch) | imagining(Bid)

pub fn Attention.pitch(self) -> Pitch? {
  match self {
    :open => none
    :leaning(pitch) => pitch
    :imagining(bid) => bid.pitch
  }
}

pub fn scene_of(session: Session, attention: Attention) -> Scene {
  // Unless you're imagining, the synthesizer is given the true hum, and the gear with it.
  claim if session.stage().is_humming() and attention is not :imagining(_) {
    result.hum == session.hum() and identical(result.gear, session.gear())
  }

  // No pitch is softened unless you've leaned toward another.
  claim match attention {
    :leaning(pitch) if session.stage().is_humming() => result.lean == pitch
    else => result.lean is none
  }

  // What you imagine gives away nothing about the cards.
  claim if session.stage().is_humming() and attention is :imagining(bid) {
    identical(result, imagined(bid))
  }

  // The hum stops for the singing.
  claim if not session.stage().is_humming() {
    every pitch: Pitch { result.hum.on(pitch) == 0 }
  }

  if not session.stage().is_humming() { return Scene {} }
  if attention is :imagining(bid) { return imagined(bid) }
  Scene { hum: session.hum(), gear: session.gear(), lean: attention.pitch() }
}

// Before the ride there's no hum, but you can learn what each claim sounds like.
pub fn scene_before_ride(attention: Attention) -> Scene {
  if attention is :imagining(bid) { imagined(bid) } else { Scene {} }
}

fn imagined(bid: Bid) -> Scene {
  claim every pitch: Pitch {
    result.hum.on(pitch) == if pitch == bid.pitch { bid.count } else { 0 }
  }

  var hum = Chord {}
  hum.voices[Int(bid.pitch)] = bid.count
  Scene { hum }
}
