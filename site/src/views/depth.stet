// How far up the shaft the cage has come.
import ../current
import ../levels { Level }
import ../narration { pence }
import ../practice { deals_in_practice }
import ../training

pub view Depth() {
  live level = current.level

  <div class="depth">
    <div class="marks" role="img" aria-label="Level {Int(@level) + 1} of {Level.all.size}">
      for mark in Level.all { <i class.reached={Int(mark) <= Int(@level)}></i> }
    </div>
    if training.practice is some(practice) {
      <p><b>{@level.label}</b>" Practice · deal {practice.deal_number()} of {deals_in_practice}"</p>
    } else if current.is_over {
      <p><b>"The Surface"</b></p>
    } else {
      <p><b>{@level.label}</b>" {@level.meters} m down · stake {pence(@level.stake)}"</p>
    }
  </div>
}
