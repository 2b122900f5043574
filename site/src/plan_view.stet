// The small canvas, which looks straight down on the rug, and the figures under it.
import browser
import vectors { vec2 }
import extra/gestures { Motion, Placement }
import extra/zoomable/buttons { Buttons }
import ./game
import ./game_surface { GameSurface }
import ./picture/falling { Falling }
import ./picture/pen { fresh_pen }
import ./picture/plan { Plan, paint_plan }
import ./picture/skin { spotlight_on }
import ./pointing
import ./preview

const most_zoom = 8.0

pub view RugPlan(falling: Falling) {
  var canvas: HTMLCanvasElement? = none
  var size = vec2(400.0, 400.0)
  var placement = Placement {}
  var times_moved = 0

  live in_view = Plan(game.mesh, game.progress, falling, @size, @placement)
  live spotlight = pointing.spotlit.map(seam => spotlight_on(game.mesh, seam, @in_view.lying))

  task paint {
    restart on @canvas, @in_view, preview.look, @spotlight

    pen = fresh_pen(@canvas else return, @size) else return
    paint_plan(pen, preview.look, @in_view, @spotlight)
  }

  // The rug can't be dragged out of sight, since the zoomed picture always covers the canvas.
  fn follow(motion: Motion) {
    @times_moved += 1
    @placement.follow(motion, min_scale: 1.0, max_scale: most_zoom)
    @placement.x = @placement.x.clamp(@size.x * (1.0 - @placement.scale), 0.0)
    @placement.y = @placement.y.clamp(@size.y * (1.0 - @placement.scale), 0.0)
  }

  <div class="frame">
    <GameSurface
      id="rug"
      role="img"
      aria-label="The rug from above"
      facets={@in_view.lying}
      highlight={@spotlight}
      times_moved={@times_moved}
      element_shown={edit @canvas}
      size={edit @size}
      on.move={follow(value)}
    />
    if game.progress.freed_count() == 0 {
      <p class="waiting">"Freed faces land here, each at its true shape."</p>
    } else {
      <Buttons
        can_zoom_in={@placement.scale < most_zoom}
        can_zoom_out={@placement.scale > 1.0}
        on.zoom={follow(Motion { x: @size.x / 2.0, y: @size.y / 2.0, scale: max(value, 0.01) })}
      />
    }
  </div>
}

pub view Figures() {
  <dl class="figures">
    <div>
      <dt>"Faces down"</dt>
      <dd>"{game.progress.freed_count()} of {game.mesh.faces.size}"</dd>
    </div>
    <div><dt>"Cuts to go"</dt><dd>"{game.progress.cuts_to_go()}"</dd></div>
    <div class.caution={game.progress.piece_count() > 1}>
      <dt>"Pieces"</dt>
      <dd>"{game.progress.piece_count()}"</dd>
    </div>
    <div class.clash={not game.progress.collisions.is_empty()}>
      <dt>"Overlaps"</dt>
      <dd>"{game.progress.collisions.size}"</dd>
    </div>
  </dl>
}
