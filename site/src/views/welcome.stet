// What you see at the pit bottom, before the ride begins.
import icons { Icon }
import ../current
import ../game
import ../kept
import ../narration
import ./start { Start }

pub view Welcome() {
  <div class="welcome">
    <h2>"Everyone hums their cards at once."</h2>
    <p class="intro">
      "It's a long ride up in an unlit cage. The more cards there are of a pitch, the stronger it sounds. "
      "Claim how many there are, or call someone's bluff, and reach daylight with the most pennies."
    </p>
    if game.was_taken {
      <p class="warning" role="alert">"Your ride was carried on or given up in another tab."</p>
    }
    if kept.waiting is some(bookmark) {
      <button class="primary carry-on" autofocus on.click={current.carry_on()}>
        "Carry on "
        <small>{narration.of_progress(bookmark.ride)}</small>
      </button>
    } else if kept.is_damaged {
      <p class="warning" role="alert">"Your ride was damaged, so it can't be carried on."</p>
    }
    <Start label="Start the ride" is_primary={kept.waiting is none}/>
    <small>
      <Icon name={icons.headphones}/>"Use headphones, or turn on the picture."
    </small>
  </div>
}
