// The large canvas, where the dragon can be turned round.
import browser
import vectors { vec2 }
import extra/gestures { Motion }
import ./dragons/clutch { Dragon }
import ./picture/camera { Camera }
import ./picture/pen { fresh_pen }
import ./picture/scene { facets_in_view, subject_of }
import ./picture/skin { paint_facet }

var camera = Camera {}
var size = vec2(800.0, 600.0)
var pointers = gestures.Pointers.new()

live lens = @camera.lens(subject_of(Dragon.pip.body().mesh), @size)
live facets = facets_in_view(Dragon.pip.body().mesh, @lens)

fn follow(motion: Motion) {
  @camera = @camera.dragged(motion.dx, motion.dy).zoomed(motion.scale)
}

fn measure(canvas: HTMLCanvasElement) {
  ResizeObserver(
    _ => @size = vec2(F64(max(canvas.client_width, 1)), F64(max(canvas.client_height, 1)))
  ).observe(canvas)
}

pub view Stage() {
  var canvas: HTMLCanvasElement? = none

  task paint {
    restart on @canvas, @facets

    pen = fresh_pen(@canvas else return, @size) else return
    light = (@lens.back * 0.7 + @lens.up * 0.7 - @lens.right * 0.4).normalize_or_zero()
    for facet in @facets { paint_facet(pen, :pip, facet, light) }
  }

  <canvas
    id="stage"
    role="img"
    aria-label="The dragon"
    on.mount={
      @canvas = element
      measure(element)
    }
    on.pointerdown={@pointers.press(event)}
    on.pointermove={if @pointers.move(event) is some(motion) { follow(motion) }}
    on.pointerup={@pointers.lift(event)}
    on.pointercancel={@pointers.cancel(event)}
    on.wheel={
      event.prevent_default()
      follow(gestures.wheel(event, always_zooms: true))
    }
  ></canvas>
}
