// The practice that's under way, if there is one. Only game.stet can change the ride, which waits
// here just as it was.
import ./bids { Bid, bid_of }
import ./cards { Pitch, Voices }
import ./dice { new_rng }
import ./ear
import ./levels { Level }
import ./practice { Practice }
import ./settings
import ./speaker { cue }
import ./stages { Step }
import ./tallies

pub var practice: Practice? = none

// The level that the next practice will be on.
pub var level = Level.sump

// The pitch that the arrow keys are on, and the one whose guess you last set.
pub var cursor = Pitch.coal
var last_set: Pitch? = none

// Whether the picture has been on at any time since this deal was dealt.
var had_picture = false

// There's nothing to imagine for a guess of 0.
pub live to_compare: Bid? = if @last_set is some(pitch) and guess_on(pitch) is some(count) {
  bid_of(pitch, count)
} else {
  none
}

pub fn guess_on(pitch: Pitch) -> Voices? { @practice?.guesses.on(pitch) }

pub fn can_guess(pitch: Pitch, count: Voices) -> Bool { @practice?.can_guess(pitch, count) == true }

pub fn choose_level(chosen: Level) { @level = chosen }

pub fn start() {
  var rng = new_rng()
  @practice = Practice(@level, settings.crew, edit rng)
  begin_deal()
}

pub fn leave() { @practice = none }

fn begin_deal() {
  @cursor = :coal
  @last_set = none
  @had_picture = settings.shows_picture
}

pub fn guess(pitch: Pitch, count: Voices) {
  edit active = @practice else return
  if not active.guess(pitch, count) { return }
  @cursor = pitch
  @last_set = pitch
}

// Moves the cursor across the pitches, or its guess up or down.
pub fn move_cursor(across: Int, up: Int) {
  @cursor = Pitch.all.get(Int(@cursor) + across) else return
  guessed = guess_on(@cursor) else return
  if up != 0 and Voices.of(guessed + up) is some(count) { guess(@cursor, count) }
}

pub fn answer() {
  edit active = @practice else return
  score = active.answer() else return
  cue(:bell, active.level)
  tallies.add(score, @had_picture)
  ear.relax()
}

pub fn advance(step: Step) {
  edit active = @practice else return
  match step {
    :hush => _ = active.hush()
    :end_hush => active.resume()
    :settle => active.settle()
    :go_on => {
      if active.stage != :settled { return }
      var rng = new_rng()
      active.go_on(edit rng)
      begin_deal()
    }
  }
}

// The picture can be turned on by its switch, by its key or from another tab.
task notice_picture {
  run while settings.shows_picture

  @had_picture = true
}
