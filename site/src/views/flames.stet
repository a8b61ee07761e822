// The picture of the sound, which is a flame behind each ladder that's as tall as its pitch seems.
import ../cards { Pitch, copies_in_pack }
import ../current
import ../picture { Picture, frame_time }
import ../settings

var heights: List<F64> = []

task move_flames {
  run while settings.shows_picture and (current.stage.is_humming() or current.is_replaying)

  // The flames of a deal that you've listened to again mustn't linger into the next.
  restart on current.is_replaying

  @heights = []
  var picture = Picture()
  loop {
    await sleep(frame_time)
    @heights = picture.next_frame(current.scene)
  }
}

// A rung is one unit tall, and the flame stands on the bottom edge.
pub view Flame(pitch: Pitch) {
  if move_flames.running and @heights.get(Int(pitch)) is some(height) {
    <svg
      class="flame"
      viewBox="-1 0 2 {copies_in_pack}"
      preserveAspectRatio="none"
      aria-hidden="true"
    >
      <ellipse class="halo" cy={copies_in_pack} rx="0.86" ry={height}/>
      <ellipse class="core" cy={copies_in_pack} rx="0.42" ry={0.7 * height}/>
    </svg>
  }
}
