// What you see at the pit bottom, before the ride begins.
import icons { Icon }
import widgets/dialog
import ../current
import ../game
import ../kept
import ../levels { Level }
import ../narration
import ../rivals { Crew }
import ../settings
import ../training
import ./my_ear { MyEarButton }

pub view Welcome() {
  <div class="welcome">
    <h2>"Everyone hums their cards at once."</h2>
    <p class="intro">
      "It's a long ride up in an unlit cage. The more cards there are of a pitch, the stronger it sounds. "
      "Claim how many there are, or call someone's bluff, and reach daylight with the most pennies."
    </p>
    if game.was_taken {
      <p class="warning" role="alert">"Your ride was carried on or given up in another tab."</p>
    }
    if kept.waiting is some(bookmark) {
      <button class="primary carry-on" autofocus on.click={current.carry_on()}>
        "Carry on "
        <small>{narration.of_progress(bookmark.ride)}</small>
      </button>
    } else if kept.is_damaged {
      <p class="warning" role="alert">"Your ride was damaged, so it can't be carried on."</p>
    }
    <Start label="Start the ride" is_primary={kept.waiting is none}/>
    <small>
      <Icon name={icons.headphones}/>"Use headphones, or turn on the picture."
    </small>
  </div>
}

action ask_to_start() {
  skip if running

  if kept.waiting_now() is not none {
    is_sure = await dialog.confirm(
      "Give up your unfinished ride?",
      detail: "Only one ride is kept. One that's given up isn't counted in your record.",
      accept: "Give it up",
      decline: "Keep it",
      is_destructive: true,
    )

    if not is_sure { return }
  }

  current.start_ride()
}

pub view Start(label: Str, is_primary: Bool = true) {
  <div class="start">
    <CrewPicker/>
    <button
      class="start-ride"
      class.primary={is_primary}
      autofocus={is_primary and not current.has_started}
      on.click={ask_to_start()}
    >
      {label}
    </button>
  </div>
  <PracticeStart label="Practise"><MyEarButton/></PracticeStart>
}

pub view PracticeStart(label: Str, children: view()) {
  <div class="practice-start">
    <label for="practice-level">"Level to practise"</label>
    <select id="practice-level" value={training.level} on.change={training.choose_level(value)}>
      for level in Level.all {
        <option value={level.name}>"Level {Int(level) + 1}: {level.label}"</option>
      }
    </select>
    <button on.click={current.start_practice()}>{label}</button>
    children()
  </div>
}

pub view CrewPicker() {
  <div class="crew">
    <span id="crew-label">"Rivals' ears"</span>
    <div class="segmented" role="group" aria-labelledby="crew-label">
      for crew in Crew.all {
        <button aria-pressed={settings.crew == crew} on.click={settings.set_crew(crew)}>
          {crew.label}
        </button>
      }
    </div>
  </div>
}
