// A canvas that fills its parent, shows some facets of skin, and lets the player click their seams.
import browser
import vectors { vec2 }
import extra/gestures { Motion }
import ./picture/facets { Facet }
import ./picture/picking { Highlight, seam_under }
import ./rules/flat { Point2 }
import ./rules/mesh { Mesh }

// Drags, pinches, the wheel and the arrow keys go to `on.move`. `on.point` and `on.tap` are told
// which seam is under the pointer, if any. The parent does the painting.
pub view Surface(
  mesh: Mesh,
  facets: [Facet],
  highlight: Highlight?,
  edit element_shown: HTMLCanvasElement?,
  edit size: Point2,
  leaves_left_and_right: Bool = false,
  on.move: Motion,
  on.point: Size?,
  on.tap: Size?,
  ...canvas,
) {
  var pointers = gestures.Pointers.new()

  fn seam_at(event: PointerEvent) -> Size? { seam_under(mesh, facets, vec2(event.x, event.y), highlight: highlight) }

  fn move(event: PointerEvent) {
    if @pointers.move(event) is some(motion) {
      on.point(none)
      on.move(motion)
    } else if not event.touch {
      on.point(seam_at(event))
    }
  }

  fn lift(event: PointerEvent) {
    if @pointers.lift(event) { on.tap(seam_at(event)) }
  }

  fn watch(element: HTMLCanvasElement) {
    @element_shown = element
    ResizeObserver(_ => @size = size_of(element)).observe(element)
  }

  <canvas
    tabindex="0"
    on.mount={watch(element)}
    on.pointerdown={if event.button == 0 { @pointers.press(event) }}
    on.pointermove={move(event)}
    on.pointerup={lift(event)}
    on.pointercancel={@pointers.cancel(event)}
    on.pointerleave={on.point(none)}
    on.keydown={
      if leaves_left_and_right and is_left_or_right(event) { return }
      motion = gestures.key(event, @size.x, @size.y) else return
      event.prevent_default()
      on.move(motion)
    }
    on.wheel={
      event.prevent_default()
      on.move(gestures.wheel(event, always_zooms: true))
    }
    ...
  ></canvas>
}

// Whether it's one of those two arrows by itself. With Shift they still turn a picture, and with
// Alt or Meta they're the browser's.
pub fn is_left_or_right(event: KeyEvent) -> Bool {
  event.key is "ArrowLeft" | "ArrowRight" and not (event.shift or event.alt or event.meta)
}

pub fn size_of(element: Element) -> Point2 {
  vec2(F64(max(element.client_width, 1)), F64(max(element.client_height, 1)))
}
