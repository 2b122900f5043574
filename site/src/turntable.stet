// A camera that can be dragged round the dragon, or sent smoothly to a viewpoint.
import extra/gestures { Motion }
import ./frames { prefers_stillness, seconds_to_next_frame }
import ./picture/camera { Camera }
import ./picture/swing { ease }

const seconds_to_turn = 0.55

pub helper turntable() {
  pub var viewpoint = Camera {}
  pub var times_moved = 0

  pub action turn_to(goal: Camera) {
    restart if running

    start = @viewpoint
    var share = if prefers_stillness() { 1.0 } else { 0.0 }
    var last_frame = await Window.next_frame()
    while share < 1.0 {
      share += (await seconds_to_next_frame(edit last_frame)) / seconds_to_turn
      @viewpoint = start.mix(goal, ease(share))
    }

    @viewpoint = goal
  }

  pub fn follow(motion: Motion) {
    turn_to.stop()
    @times_moved += 1
    @viewpoint = @viewpoint.dragged(motion.dx, motion.dy).zoomed(motion.scale)
  }
}
