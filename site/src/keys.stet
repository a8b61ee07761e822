// Playing from the keyboard.
import widgets/shortcuts { Command }
import ./cards { Pitch }
import ./current
import ./ear
import ./game
import ./rungs
import ./settings
import ./training

pub type Key =
  | lean(Pitch)
  | pick(across: Int, up: Int)
  | raise
  | challenge
  | answer
  | sweep
  | compare
  | hush
  | next
  | replay
  | gear
  | picture

// This is live, and not a const, since the claim in app.stet gets stuck on a constant of shortcuts.
pub live commands: List<Command<Key>> = [
  Command { id: :pick(0, 1), keys: "up", label: "Pick or guess more cards" },
  Command { id: :pick(0, -1), keys: "down", label: "Pick or guess fewer cards" },
  Command { id: :pick(-1, 0), keys: "left", label: "Pick a lower pitch" },
  Command { id: :pick(1, 0), keys: "right", label: "Pick a higher pitch" },
  Command { id: :raise, keys: "r", label: "Raise to the claim you picked" },
  Command { id: :challenge, keys: "x", label: "Challenge" },
  Command { id: :answer, keys: "a", label: "Answer, in a practice" },
  Command { id: :next, keys: "n", label: "Skip the singing, or go on" },
  Command { id: :picture, keys: "p", label: "Show or hide the picture" },
  Command { id: :lean(:coal), keys: "1", label: "Lean toward Coal" },
  Command { id: :lean(:iron), keys: "2", label: "Lean toward Iron" },
  Command { id: :lean(:copper), keys: "3", label: "Lean toward Copper" },
  Command { id: :lean(:silver), keys: "4", label: "Lean toward Silver" },
  Command { id: :lean(:gold), keys: "5", label: "Lean toward Gold" },
  Command { id: :sweep, keys: "s", label: "Sweep" },
  Command { id: :compare, keys: "c", label: "Compare" },
  Command { id: :hush, keys: "h", label: "Hush" },
  Command { id: :replay, keys: "l", label: "Listen again, or stop" },
  Command { id: :gear, keys: "g", label: "Stop or start the gear" },
]

var listener = shortcuts.Listener()

pub fn press(event: KeyEvent) {
  // The focus moves on from a button that has done its job, and a held Enter mustn't press the
  // next.
  if event.repeat and event.key == "Enter" { event.prevent_default() }
  key = @listener.press(event, @commands) else return

  // A key that's held down mustn't spend a second penny, or skip past a verdict.
  if event.repeat and key is not :pick(_, _) { return }
  match key {
    :picture => settings.show_picture(not settings.shows_picture)
    :pick(across, up) => rungs.move_by(across, up)
    :next => if current.stage == :singing { current.end_singing() } else { current.go_on() }
    :replay => current.toggle_replay()
    :gear => current.toggle_gear()
    :lean(pitch) => if current.has_hum { ear.toggle_lean(pitch) }
    :sweep => if current.has_hum { ear.sweep() }
    else => if current.is_humming { play(key) }
  }
}

fn play(key: Key) {
  match key {
    :raise => game.raise()
    :challenge => game.challenge()
    :answer => training.answer()
    :compare => rungs.compare()
    :hush => current.hush()
    else => {}
  }
}
