// The large canvas, where the dragon can be turned round.
import browser
import vectors { vec2 }
import extra/gestures { Motion }
import ./frames { next_step, prefers_stillness }
import ./game
import ./picture/camera { Camera }
import ./picture/cave { paint_cave }
import ./picture/falling { Falling }
import ./picture/pen { fresh_pen }
import ./picture/scene { Scene, subject_in }
import ./picture/swing { ease }
import ./picture/viewpoints { viewpoint_for }
import ./surface { Surface }

const seconds_to_turn = 0.55

pub view Stage(falling: Falling, fold: F64) {
  var canvas: HTMLCanvasElement? = none
  var size = vec2(800.0, 600.0)
  var viewpoint = Camera {}

  live lens = @viewpoint.lens(subject_in(game.mesh, game.progress, falling.landing, fold), @size)
  live in_view = Scene(game.mesh, game.progress, falling, @lens, fold: fold)

  task paint {
    restart on @canvas, @in_view, game.look

    pen = fresh_pen(@canvas else return, @size) else return
    paint_cave(pen, game.look, @in_view, @lens)
  }

  action turn_to(goal: Camera) {
    restart if running

    start = @viewpoint
    var share = if prefers_stillness() { 1.0 } else { 0.0 }
    var last_frame = await Window.next_frame()
    while share < 1.0 {
      share += (await next_step(edit last_frame)) / seconds_to_turn
      @viewpoint = start.mix(goal, ease(share))
    }

    @viewpoint = goal
  }

  task follow_spotlight {
    restart on game.spotlit, game.hints_given

    turn_to(viewpoint_for(game.mesh, game.spotlit else return, @viewpoint))
  }

  fn follow(motion: Motion) {
    turn_to.stop()
    @viewpoint = @viewpoint.dragged(motion.dx, motion.dy).zoomed(motion.scale)
  }

  <Surface
    id="stage"
    role="img"
    aria-label="The dragon"
    facets={@in_view.clickable(falling)}
    element_shown={edit @canvas}
    size={edit @size}
    on.move={follow(value)}
  />
}
