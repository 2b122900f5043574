// The walkthrough's picture of the dragon, which turns to show the seam that's lit.
import browser
import vectors { vec2 }
import ./dragons/clutch { Dragon }
import ./picture/pen { fresh_pen }
import ./picture/portrait { Portrait, paint_portrait, whole_view }
import ./rules/joints { CutEdge }
import ./surface { Surface }
import ./turntable { turntable }

// `on.tap` is told which seam was clicked, if any.
pub view DragonPortrait(dragon: Dragon, edges: [CutEdge], on.tap: Size?) {
  var canvas: HTMLCanvasElement? = none
  var size = vec2(400.0, 400.0)
  var is_on_cut = false

  live mesh = dragon.body().mesh
  live lit = edges.first_where(cut => cut.joint == :lit).map(cut => @mesh.seam_at(cut.edge))
  live turning = turntable()
  live in_view = Portrait(@mesh, @turning.viewpoint, @size)
  live highlight = @lit.map(seam => @in_view.highlight(@mesh, seam))

  task paint {
    restart on @canvas, @in_view, edges, @highlight

    pen = fresh_pen(@canvas else return, @size) else return
    paint_portrait(pen, dragon, edges, @in_view, @highlight)
  }

  task show_seam {
    restart on @lit, @size

    @turning.turn_to(whole_view(@mesh, @lit, @turning.viewpoint, @size))
  }

  <div class="frame">
    <Surface
      id="portrait"
      role="img"
      aria-label="The paper dragon"
      mesh={@mesh}
      facets={@in_view.facets}
      highlight={@highlight}
      times_moved={@turning.times_moved}
      is_pointing={@is_on_cut}
      element_shown={edit @canvas}
      size={edit @size}
      leaves_left_and_right={true}
      on.move={@turning.follow(value)}
      on.point={@is_on_cut = edges.any(cut => value == @mesh.seam_at(cut.edge))}
      on.tap={on.tap(value)}
    />
  </div>
}
