import ../cards { Chord }
import ./synth { Scene, Synth }

test "with the gear stopped, the meter reads the voices on each pitch, and holds steady" {
  var synth = Synth(8000.0), meter = Meter(8000.0), block = List.filled(1600, F32(0.0))
  synth.set_scene(Scene { hum: Chord { voices: [1, 8, 3, 5, 0] } })
  for tenth in 0..20 {
    synth.fill(edit block)
    meter.hear(block)
    if tenth > 5 {
      expect meter.strengths().map(it => it.round()) == [1.0, 8.0, 3.0, 5.0, 0.0]
    }
  }
}
