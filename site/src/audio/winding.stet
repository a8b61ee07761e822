// The sound of the ride itself: the rumble of the cage, the rush of air, and the clank of the
// chain. It sets the scene, and keeps clear of the five pitches.
import ./waves { Band, Fader, Noise }

const seconds_between_clanks = 0.62

pub type Winding { rumble: Band, air: Band, clank: Band, fader: Fader = Fader {} }

pub fn Winding.new(step: F64) -> Winding {
  Winding {
    rumble: Band(62.0, 24.0, step),
    air: Band(1900.0, 900.0, step),
    clank: Band(1340.0, 60.0, step),
  }
}

pub fn Winding.set_din(edit self, din: F64) { @fader.target = din }

pub fn Winding.next(edit self, seconds: F64, step: F64, edit noise: Noise) -> F64 {
  turn = seconds / seconds_between_clanks
  ringing = (1.0 - (turn - turn.floor())).powi(12)
  sum = 0.05 * @rumble.next(edit noise)
    + 0.005 * @air.next(edit noise)
    + 0.022 * ringing * @clank.next(edit noise)

  @fader.next(step) * sum
}
