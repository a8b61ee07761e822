// How far up the shaft the cage has come.
import ../current
import ../levels { Level }
import ../narration

pub view Depth() {
  live level = current.level

  <div class="depth">
    <div class="marks" role="img" aria-label="Level {Int(@level) + 1} of {Level.all.size}">
      for mark in Level.all { <i class.reached={Int(mark) <= Int(@level)}></i> }
    </div>
    if current.session.is_at_surface() {
      <p><b>"The Surface"</b></p>
    } else {
      <p><b>{@level.label}</b>" {narration.of_level(current.session)}"</p>
    }
  </div>
}
