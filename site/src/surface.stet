// A canvas that fills its parent, shows some facets of skin, and lets the player click their seams.
import browser
import vectors { vec2 }
import extra/gestures { Motion }
import ./picture/facets { Facet }
import ./picture/highlight { Highlight }
import ./picture/picking { seam_under }
import ./rules/flat { Point2 }
import ./rules/mesh { Mesh }

// Drags, pinches, the wheel and the arrow keys go to `on.move`. `on.point` and `on.tap` are told
// which seam is under the pointer, if any. The parent does the painting, counts the times that the
// player has moved the picture, and says whether it's showing a seam as pointed at.
pub view Surface(
  mesh: Mesh,
  facets: [Facet],
  highlight: Highlight?,
  times_moved: Int,
  is_pointing: Bool,
  edit element_shown: HTMLCanvasElement?,
  edit size: Point2,
  leaves_left_and_right: Bool = false,
  on.move: Motion,
  on.point: Size?,
  on.tap: Size?,
  ...canvas,
) {
  var pointers = gestures.Pointers.new()

  // Where a mouse or a pen is, while it's over the canvas.
  var resting_at: Point2? = none

  live seam_below = if @resting_at is some(pixel) { seam_at(pixel) } else { none }

  fn seam_at(pixel: Point2) -> Size? { seam_under(mesh, facets, pixel, highlight: highlight) }

  // Moving the picture under the pointer is like taking the pointer away and bringing it back.
  task point_afresh {
    restart on times_moved

    if @resting_at is none or @pointers.count() > 0 { return }
    on.point(none)
    on.point(@seam_below)
  }

  // A picture that moves by itself lights nothing new, but it mustn't leave a light behind.
  task keep_pointing {
    restart on @seam_below

    if is_pointing and @resting_at is not none { on.point(@seam_below) }
  }

  fn hover(event: PointerEvent) {
    if not event.touch { @resting_at = vec2(event.x, event.y) }
  }

  fn move(event: PointerEvent) {
    hover(event)
    if @pointers.move(event) is some(motion) {
      on.point(none)
      on.move(motion)
    } else if not event.touch {
      on.point(@seam_below)
    }
  }

  fn lift(event: PointerEvent) {
    if @pointers.lift(event) { on.tap(seam_at(vec2(event.x, event.y))) }
  }

  fn watch(element: HTMLCanvasElement) {
    @element_shown = element
    ResizeObserver(_ => @size = size_of(element)).observe(element)
  }

  <canvas
    tabindex="0"
    class.pointing={is_pointing}
    on.mount={watch(element)}
    on.pointerenter={hover(event)}
    on.pointerdown={if event.button == 0 { @pointers.press(event) }}
    on.pointermove={move(event)}
    on.pointerup={lift(event)}
    on.pointercancel={@pointers.cancel(event)}
    on.pointerleave={
      @resting_at = none
      on.point(none)
    }
    on.keydown={
      if leaves_left_and_right and is_left_or_right(event) { return }
      motion = gestures.key(event, @size.x, @size.y) else return
      event.prevent_default()
      on.move(motion)
    }
    on.wheel={
      event.prevent_default()
      if @resting_at is none { hover(event) }
      on.move(gestures.wheel(event, always_zooms: true))
    }
    ...
  ></canvas>
}

// Whether it's one of those two arrows by itself. With Shift they still turn a picture, and with
// Alt or Meta they're the browser's.
pub fn is_left_or_right(event: KeyEvent) -> Bool {
  event.key is "ArrowLeft" | "ArrowRight" and not (event.shift or event.alt or event.meta)
}

pub fn size_of(element: Element) -> Point2 {
  vec2(F64(max(element.client_width, 1)), F64(max(element.client_height, 1)))
}
