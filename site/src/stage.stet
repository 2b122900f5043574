// The large canvas, where the dragon can be turned round.
import browser
import vectors { vec2 }
import ./game
import ./game_surface { GameSurface }
import ./hints
import ./picture/cave { paint_cave }
import ./picture/falling { Falling }
import ./picture/pen { fresh_pen }
import ./picture/scene { Scene, subject_in }
import ./picture/skin { spotlight_on }
import ./picture/viewpoints { Overlay, viewpoint_for }
import ./pointing
import ./preview
import ./rules/flat { Box2 }
import ./turntable { turntable }

pub view Stage(falling: Falling, fold: F64) {
  var canvas: HTMLCanvasElement? = none
  var size = vec2(800.0, 600.0)

  live turning = turntable()
  live lens =
    @turning.viewpoint.lens(subject_in(game.mesh, game.progress, falling.landing, fold), @size)
  live in_view = Scene(game.mesh, game.progress, falling, @lens, fold: fold)
  live spotlight = pointing.spotlit.map(
    seam => spotlight_on(game.mesh, seam, @in_view.raised, beneath: @in_view.lying)
  )

  task paint {
    restart on @canvas, @in_view, preview.look, @spotlight

    pen = fresh_pen(@canvas else return, @size) else return
    paint_cave(pen, preview.look, @in_view, @lens, @spotlight)
  }

  // A ring also moves when the canvas is resized, and when the dragon takes off from a clean rug.
  task follow_spotlight {
    restart on pointing.spotlit, hints.times_given, @size, game.progress.stage() == :clean

    seam = pointing.spotlit else return
    overlay = Overlay {
      size: @size,
      subject: subject_in(game.mesh, game.progress, Falling(game.progress).landing, fold),
      controls: controls_over(@canvas else return),
    }

    @turning.turn_to(viewpoint_for(game.mesh, seam, @turning.viewpoint, overlay: overlay))
  }

  <GameSurface
    id="stage"
    role="img"
    aria-label="The dragon"
    facets={@in_view.clickable(falling)}
    highlight={@spotlight}
    times_moved={@turning.times_moved}
    element_shown={edit @canvas}
    size={edit @size}
    on.move={@turning.follow(value)}
  />
}

// The boxes of the stage's controls, from the canvas's corner. Each marks itself as one.
fn controls_over(canvas: HTMLCanvasElement) -> List<Box2> {
  corner = canvas.get_bounding_client_rect()
  document.query_selector_all("[data-covers-stage]").map(control => {
    box = control.get_bounding_client_rect()
    low = vec2(box.x - corner.x, box.y - corner.y)
    Box2 { low, high: low + vec2(box.width, box.height) }
  })
}
