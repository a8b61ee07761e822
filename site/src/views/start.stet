// The controls that start a ride or a practice, on the first screen and under the standings.
import widgets/dialog
import ../current
import ../kept
import ../levels { Level }
import ../rivals { Crew }
import ../settings
import ../training
import ./my_ear { MyEarButton }

action ask_to_start() {
  skip if running

  if kept.waiting_now() is not none {
    is_sure = await dialog.confirm(
      "Give up your unfinished ride?",
      detail: "Only one ride is kept. One that's given up isn't counted in your record.",
      accept: "Give it up",
      decline: "Keep it",
      is_destructive: true,
    )

    if not is_sure { return }
  }

  current.start_ride()
}

pub view Start(label: Str, is_primary: Bool = true) {
  <div class="start">
    <CrewPicker/>
    <button
      class="start-ride"
      class.primary={is_primary}
      autofocus={is_primary and not current.has_started}
      on.click={ask_to_start()}
    >
      {label}
    </button>
  </div>
  <PracticeStart label="Practise"><MyEarButton/></PracticeStart>
}

pub view PractiseAgain() {
  <CrewPicker/>
  <PracticeStart label="Practise again">
    <button on.click={current.leave_practice()}>"Leave"</button>
  </PracticeStart>
}

view PracticeStart(label: Str, children: view()) {
  <div class="practice-start">
    <label for="practice-level">"Level to practise"</label>
    <select id="practice-level" value={training.level} on.change={training.choose_level(value)}>
      for level in Level.all {
        <option value={level.name}>"Level {Int(level) + 1}: {level.label}"</option>
      }
    </select>
    <button on.click={current.start_practice()}>{label}</button>
    children()
  </div>
}

view CrewPicker() {
  <div class="crew">
    <span id="crew-label">"Rivals' ears"</span>
    <div class="segmented" role="group" aria-labelledby="crew-label">
      for crew in Crew.all {
        <button aria-pressed={settings.crew == crew} on.click={settings.set_crew(crew)}>
          {crew.label}
        </button>
      }
    </div>
  </div>
}
