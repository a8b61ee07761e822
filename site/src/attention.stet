// What you hear of a ride or a practice, given where your attention is.
import ./audio/synth { Scene }
import ./bids { Bid }
import ./cards { Chord, Pitch }
import ./gear { Gear }
import ./session { Session }

// You can take in the whole hum, lean toward one pitch of it, or shut it out and imagine how a
// claim would sound if it were exactly right.
pub type Attention = open | leaning(Pitch) | imagining(Bid)

pub fn Attention.pitch(self) -> Pitch? {
  match self {
    :open => none
    :leaning(pitch) => pitch
    :imagining(bid) => bid.pitch
  }
}

// Once a deal is settled you can listen to it again, with the gear running or stopped.
pub type Replay = off | masked | unmasked

pub fn scene_of(session: Session, attention: Attention, replay: Replay = :off) -> Scene {
  spec is_humming = session.stage().is_humming()
  spec is_replayed = session.stage() == :settled and replay != :off

  // Unless you're imagining, the synthesizer is given the true hum, and the gear with it.
  claim if is_humming and attention is not :imagining(_) {
    result.hum == session.hum() and identical(result.gear, session.gear())
  }

  // Listening again has all of the same cards, and either the same masking or none.
  claim if is_replayed and attention is not :imagining(_) {
    identical(result.gear, if replay == :masked { session.gear() } else { Gear {} })
      and every pitch: Pitch {
        result.hum.on(pitch) == session.all_cards().count(card => card.pitch == pitch)
      }
  }

  // No pitch is softened unless you've leaned toward another.
  claim match attention {
    :leaning(pitch) if is_humming or is_replayed => result.lean == pitch
    else => result.lean is none
  }

  // What you imagine gives away nothing about the cards.
  claim if (is_humming or is_replayed) and attention is :imagining(bid) {
    identical(result, imagined(bid))
  }

  // The hum stops for the singing, and doesn't come back unless you ask.
  claim if not is_humming and not is_replayed {
    every pitch: Pitch { result.hum.on(pitch) == 0 }
  }

  // Whatever you ask for, no card is ever heard without the gear while any is face down.
  claim if session.stage() != :settled and attention is not :imagining(_) {
    result.gear.din >= 0.4 or result.hum == Chord {}
  }

  if session.stage().is_humming() { return attend(session.hum(), session.gear(), attention) }
  hum = session.face_up() else return Scene {}
  match replay {
    :off => Scene {}
    :masked => attend(hum, session.gear(), attention)
    :unmasked => attend(hum, Gear {}, attention)
  }
}

fn attend(hum: Chord, gear: Gear, attention: Attention) -> Scene {
  if attention is :imagining(bid) { return imagined(bid) }
  Scene { hum, gear, lean: attention.pitch() }
}

// Before the ride there's no hum, but you can learn what each claim sounds like.
pub fn scene_before_ride(attention: Attention) -> Scene {
  if attention is :imagining(bid) { imagined(bid) } else { Scene {} }
}

fn imagined(bid: Bid) -> Scene {
  claim every pitch: Pitch {
    result.hum.on(pitch) == if pitch == bid.pitch { bid.count } else { 0 }
  }

  var hum = Chord {}
  hum.voices[Int(bid.pitch)] = bid.count
  Scene { hum }
}
