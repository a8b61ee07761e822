// The picture of the sound, which is a flame behind each ladder that's as tall as its pitch seems.
import ../cards { Pitch, copies_in_pack }
import ../current
import ../picture { Picture, frame_time }
import ../settings

var strengths: List<F64> = []

task watch_the_sound {
  run while settings.shows_picture and (current.stage.is_humming() or current.is_replaying)

  // The flames of a deal that you've listened to again mustn't linger into the next.
  restart on current.is_replaying

  @strengths = []
  var picture = Picture()
  loop {
    await sleep(frame_time)
    @strengths = picture.next_frame(current.scene)
  }
}

// A rung is one unit tall, and the flame stands on the bottom edge.
pub view Flame(pitch: Pitch) {
  if watch_the_sound.running and @strengths.get(Int(pitch)) is some(strength) {
    <svg
      class="flame"
      viewBox="-1 0 2 {copies_in_pack}"
      preserveAspectRatio="none"
      aria-hidden="true"
    >
      <ellipse class="halo" cy={copies_in_pack} rx="0.86" ry={strength}/>
      <ellipse class="core" cy={copies_in_pack} rx="0.42" ry={0.7 * strength}/>
    </svg>
  }
}
