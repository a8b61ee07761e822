// Where your attention is. It can move by itself through a few steps, while the rivals wait.
import ./attention { Attention }
import ./bids { Bid }
import ./cards { Pitch }

pub var attention = Attention.open
pub live is_busy = follow.running

// The number that you last pressed just to hear it.
pub var tuned: Bid? = none

action follow(steps: List<Attention>, each_step: Duration) {
  restart if running

  for step in steps {
    @attention = step
    await sleep(each_step)
  }

  @attention = :open
}

pub fn relax() {
  follow.stop()
  @attention = :open
}

pub fn toggle_lean(pitch: Pitch) {
  was_leaning = @attention == :leaning(pitch) and not @is_busy
  relax()
  if not was_leaning { @attention = :leaning(pitch) }
}

// Loudness is far easier to compare from one note to the next than within a chord.
pub fn sweep() {
  follow(Pitch.all.map(pitch => Attention.leaning(pitch)), 800ms)
}

// Goes back and forth between a claim as you imagine it, and its pitch in the real hum.
pub fn compare(bid: Bid) {
  follow([:imagining(bid), :leaning(bid.pitch), :imagining(bid), :leaning(bid.pitch)], 1s)
}

pub fn imagine(bid: Bid) {
  @tuned = bid
  follow([:imagining(bid)], 1600ms)
}
