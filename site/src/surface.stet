// A canvas that fills its parent, shows some facets of skin, and lets the player click their seams.
import browser
import vectors { vec2 }
import extra/gestures { Motion }
import ./game
import ./picture/facets { Facet }
import ./picture/picking { seam_under }
import ./rules/flat { Point2 }

// Drags, pinches, the wheel and the arrow keys go to `on.move`. The parent does the painting.
pub view Surface(
  facets: [Facet],
  edit element_shown: HTMLCanvasElement?,
  edit size: Point2,
  on.move: Motion,
  ...canvas,
) {
  var pointers = gestures.Pointers.new()

  fn seam_at(event: PointerEvent) -> Size? { seam_under(game.mesh, facets, vec2(event.x, event.y)) }

  fn move(event: PointerEvent) {
    if @pointers.move(event) is some(motion) {
      game.point_at(none)
      on.move(motion)
    } else if not event.touch {
      game.point_at(seam_at(event))
    }
  }

  fn lift(event: PointerEvent) {
    if not @pointers.lift(event) { return }
    if seam_at(event) is some(seam) { game.press(seam) } else { game.dismiss() }
  }

  fn watch(element: HTMLCanvasElement) {
    @element_shown = element
    ResizeObserver(_ => @size = size_of(element)).observe(element)
  }

  <canvas
    tabindex="0"
    class.pointing={game.pointed is not none}
    on.mount={watch(element)}
    on.pointerdown={if event.button == 0 { @pointers.press(event) }}
    on.pointermove={move(event)}
    on.pointerup={lift(event)}
    on.pointercancel={@pointers.cancel(event)}
    on.pointerleave={game.point_at(none)}
    on.keydown={
      motion = gestures.key(event, @size.x, @size.y) else return
      event.prevent_default()
      on.move(motion)
    }
    on.wheel={
      event.prevent_default()
      on.move(gestures.wheel(event, always_zooms: true))
    }
    ...
  ></canvas>
}

fn size_of(canvas: HTMLCanvasElement) -> Point2 {
  vec2(F64(max(canvas.client_width, 1)), F64(max(canvas.client_height, 1)))
}
