import random
import ./cards { chord_of, deal }
import ./gear { Gear }
import ./levels { Level }
import ./round { Round }
import ./senses { sense }

// The average of two seconds of frames, which is about the best that a patient eye could do.
fn long_look(scene: Scene) -> List<F64> {
  var picture = Picture(), average = List.filled(5, 0.0)
  for _ in 0..12 { _ = picture.next_frame(scene) }
  for _ in 0..40 {
    for i, strength in picture.next_frame(scene) { average[i] += strength / 40.0 }
  }

  average
}

test "the picture is as uncertain as the sharpest rival's ear, within a fifth either way" {
  set_time_limit(120s)
  level = each(Level.sump, Level.old_workings, Level.under_wheel)
  var picture_error = 0.0, ear_error = 0.0, rng = random.new(3)
  for _ in 0..50 {
    round = Round(deal(level.hand_size, edit rng), :first, :you)
    scene = Scene { hum: chord_of(round.cards), gear: Gear(level.din, edit rng) }
    seen = long_look(scene)
    heard = sense(round, scene.gear, :mags, 0.05).heard
    for i, count in scene.hum.voices {
      picture_error += (seen[i] - F64(count)).abs()
      ear_error += (max(heard[i], 0.0) - F64(count)).abs()
    }
  }

  expect 0.8 * ear_error < picture_error < 1.2 * ear_error
}
