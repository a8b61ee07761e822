// The nine levels of the shaft, with a round at each. Nearer the top, the hands are larger, the
// stakes are higher and the winding gear is louder.
import ./cards { HandSize }
import ./miners { Seating }

// `din` is the largest share of a pitch's strength that the gear can mask.
pub table Level | label: Str        | meters: Int | hand_size: HandSize | stake: Size | din: F64 {
  sump          | "The Sump"        | 900         | 2                   | 3           | 0.48
  black_vein    | "Black Vein"      | 800         | 3                   | 3           | 0.50
  stables       | "Pony Stables"    | 700         | 3                   | 3           | 0.52
  nine_feet     | "Nine Feet Seam"  | 600         | 3                   | 4           | 0.54
  old_workings  | "Old Workings"    | 500         | 4                   | 4           | 0.56
  red_vein      | "Red Vein"        | 400         | 4                   | 4           | 0.58
  pump_room     | "Pump Room"       | 300         | 4                   | 5           | 0.60
  fan_drift     | "Fan Drift"       | 200         | 5                   | 5           | 0.62
  under_wheel   | "Under the Wheel" | 100         | 5                   | 6           | 0.64
}

pub fn Level.above(self) -> Level? { Level.all.get(Int(self) + 1) }

// Nothing gets easier on the way up, and the gear is never quiet enough to leave the counts plain.
claim every level: Level {
  level.din >= 0.4
    and if level.above() is some(next) {
      next.hand_size >= level.hand_size and next.stake >= level.stake and next.din > level.din
    }
}

pub fn Level.seating(self) -> Seating { Seating.all[Int(self) % Seating.all.size] }
