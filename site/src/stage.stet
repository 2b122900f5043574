// The large canvas, where the dragon can be turned round.
import browser
import vectors { vec2 }
import ./game
import ./picture/camera { Camera }
import ./picture/cave { paint_cave }
import ./picture/falling { Falling }
import ./picture/pen { fresh_pen }
import ./picture/scene { Scene, subject_in }
import ./surface { Surface }

pub view Stage(falling: Falling) {
  var canvas: HTMLCanvasElement? = none
  var size = vec2(800.0, 600.0)
  var viewpoint = Camera {}

  live lens = @viewpoint.lens(subject_in(game.mesh, game.progress, falling.landing), @size)
  live in_view = Scene(game.mesh, game.progress, falling, @lens)

  task paint {
    restart on @canvas, @in_view, game.look

    pen = fresh_pen(@canvas else return, @size) else return
    paint_cave(pen, game.look, @in_view, @lens)
  }

  <Surface
    id="stage"
    role="img"
    aria-label="The dragon"
    facets={@in_view.lying + @in_view.raised}
    element_shown={edit @canvas}
    size={edit @size}
    on.move={@viewpoint = @viewpoint.dragged(value.dx, value.dy).zoomed(value.scale)}
  />
}
