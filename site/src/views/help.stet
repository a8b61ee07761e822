// The rules of the game.
import icons { Icon }
import widgets/dialog
import widgets/shortcuts
import ../help
import ../keys

pub view Help() {
  <button class="ghost" aria-label="How to play" on.click={help.open()}>
    <Icon name={icons.circle_question_mark}/>
    <span class="wide-only">"How to play"</span>
  </button>
  if help.is_open {
    <dialog.Dialog class="help" aria-labelledby="help-title" on.close={help.close()}>
      <header>
        <h2 id="help-title">"How to play"</h2>
        <button autofocus on.click={help.close()}>"Close"</button>
      </header>
      <div class="parts"><Rules/><Listening/><Practising/><Learning/></div>
      <section class="wide-only">
        <h3>"Keys"</h3>
        <shortcuts.Sheet class="keys" commands={keys.commands}/>
      </section>
    </dialog.Dialog>
  }
}

view Rules() {
  <section>
    <h3>"The game"</h3>
    <p>
      "The pack has eight cards of each pitch. From low to high they're Coal, Iron, Copper, Silver and Gold. "
      "Everyone hums their whole hand at once, with one voice for each card."
    </p>
    <p>
      <b>"Claim"</b>
      " that all four hands hold at least so many of a pitch. Each claim has to beat the last, with more cards, or as many of a higher pitch."
    </p>
    <p>
      "Or "
      <b>"challenge"</b>
      " the last claim. The hands are sung and counted, and whoever was wrong pays the other the stake, and opens the next round."
    </p>
    <p>"After nine rounds the cage reaches daylight, and the fullest purse wins."</p>
    <p>
      "An unfinished ride is kept in this browser, so you can "<b>"carry on"</b>" another time."
    </p>
  </section>
}

view Listening() {
  <section>
    <h3>"Listening"</h3>
    <p>
      "A common pitch sounds stronger, but the winding gear masks a different share of each. "
      "Where it grinds loudest, it hides the most. Your rivals are guessing too."
    </p>
    <p>
      <b>"Lean"</b>" toward a pitch by pressing its name, or "<b>"sweep"</b>" through all five."
    </p>
    <p><b>"Compare"</b>" goes back and forth between an exact claim and the real hum."</p>
    <p>
      <b>"Hush"</b>
      " takes your own cards out of the hum for six seconds. "
      "Claiming ends a hush at once, and so does challenging. "
      "You know your own cards, so that leaves fewer voices to misjudge. "
      "Its penny goes to whoever wins the showdown."
    </p>
    <p>
      "The "
      <b>"picture"</b>
      " shows the same sound through the same gear, and is no surer than a good ear."
    </p>
  </section>
}

view Practising() {
  <section>
    <h3>"Practice"</h3>
    <p>
      <b>"Practise"</b>
      " on any level, from the first screen or the surface. There are five deals, with no claims or pennies, and a hush is free."
    </p>
    <p>
      "Press a number on each ladder to guess how many of that pitch the four hands hold, counting your own. "
      "The guesses needn't add up, and Compare uses the one that you last set."
    </p>
    <p>
      <b>"Answer"</b>
      " is final. Your misses are how far out your five guesses are, added up. The rivals guess too, and the fewest misses wins."
    </p>
  </section>
}

view Learning() {
  <section>
    <h3>"Training your ear"</h3>
    <p>
      <b>"Listen again"</b>
      " turns the hum back on, for free, after a verdict or a deal's result. "
      "Lean and sweep as usual, or press any number to hear that many clean voices."
    </p>
    <p><b>"Stop the gear"</b>" then lets you hear the same cards with no masking or grinding."</p>
    <p>
      <b>"My ear"</b>
      " tallies your guesses in practice as exact, too high or too low. "
      "A deal goes under “With the picture” if that was on at any time before you answered, and otherwise under “By ear”."
    </p>
  </section>
}
