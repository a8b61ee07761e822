import random
import ./levels { Level }

test "the gear masks some of a pitch, and never all of it" (
  level: Level,
  pitch: Pitch,
  seed: Int,
  ticks: u16,
) {
  var rng = random.new(seed)
  gear = Gear(level.din, edit rng)
  expect 0.0 <= gear.masking(pitch, F64(ticks) / 10.0) <= 0.64
  expect 0.5 < gear.strength(pitch, F64(ticks) / 10.0) < 1.5
}

test "strength is 1 on average, and strays by the spread that the rivals allow for" {
  var rng = random.new(1)
  for level in Level.all {
    var strengths = List<F64>()
    for i in 0..4000 {
      strengths.push(Gear(level.din, edit rng).strength(:iron, F64(i) * 0.37))
    }

    expect (strengths.sum() / 4000.0 - 1.0).abs() < 0.015
    strayed = (strengths.sum(it => (it - 1.0).powi(2)) / 4000.0).sqrt()
    expect (strayed - spread(level.din)).abs() < 0.01
  }
}

test "a gear that has stopped masks nothing" (pitch: Pitch) {
  expect Gear {}.strength(pitch, 2.0) == 1.0
}
