// Paints the cave: its floor, the skin that has fallen there, and the dragon above.
import browser
import math { tau }
import vectors { vec3 }
import ../rules/flat { area_of }
import ../rules/mesh { Point3 }
import ./camera { Lens }
import ./highlight { Highlight }
import ./pen { Pen, add_polygon, fill_polygon }
import ./scene { Scene }
import ./skin { Look, paint_collisions, paint_facet }

const paving_rings = 7
const paving_width = 3.4

pub fn paint_cave(pen: Pen, look: Look, scene: Scene, lens: Lens, spotlight: Highlight?) {
  light = lens.light()

  // From below, the floor isn't there, so that the belly can be reached. It fades on the way down.
  floor_opacity = ((lens.eye.y - scene.floor) / 8.0).clamp(0.0, 1.0)
  if floor_opacity > 0.0 {
    pen.global_alpha = floor_opacity
    paint_paving(pen, lens, scene.floor)
    for facet in scene.lying { paint_facet(pen, look, light, facet) }
    paint_shadows(pen, scene, lens)
    paint_collisions(pen, look, scene.lying)
    pen.global_alpha = 1.0
  }

  for facet in scene.raised { paint_facet(pen, look, light, facet) }
  if spotlight is some(shown) { shown.paint_on_top(pen) }
}

// Rings of flagstones, which fade into the dark.
fn paint_paving(pen: Pen, lens: Lens, floor: F64) {
  for ring in 0..paving_rings {
    count = 6 + 6 * ring
    for stone in 0..count {
      corners = flagstone(ring, stone, count, floor)
      if not corners.all(corner => lens.sees(corner)) { continue }
      lightness = 34 + (stone * 7 + ring * 3) % 5
      opacity = 0.62 * (1.0 - F64(ring) / F64(paving_rings)).pow(1.4)
      fill_polygon(
        pen,
        corners.map(corner => lens.project(corner)),
        "hsl(268 16% {lightness}% / {opacity})",
      )
    }
  }
}

fn flagstone(ring: Int, stone: Int, count: Int, floor: F64) -> List<Point3> {
  (inner, outer) = (paving_width * F64(ring) + 0.12, paving_width * F64(ring + 1))
  joint = 0.06 / outer
  (start, end) = (tau * F64(stone) / F64(count) + joint, tau * F64(stone + 1) / F64(count) - joint)
  middle = (start + end) / 2.0
  [
    (inner, start),
    (outer, start),
    (outer, middle),
    (outer, end),
    (inner, end),
    (inner, middle),
  ].map(
    ((radius, angle)) => vec3(
      radius * (angle + F64(ring)).cos(),
      floor,
      radius * (angle + F64(ring)).sin(),
    )
  )
}

// The outlines make one path and all run the same way, so that where they overlap it's no darker.
fn paint_shadows(pen: Pen, scene: Scene, lens: Lens) {
  pen.begin_path()
  for points in scene.casting_shadows {
    below = points.map(point => vec3(point.x, scene.floor, point.z))
    if not below.all(point => lens.sees(point)) { continue }
    outline = below.map(point => lens.project(point))
    add_polygon(pen, if area_of(outline) < 0.0 { outline } else { outline.reversed() })
  }

  pen.fill_style = "rgb(12 6 22 / 0.3)"
  pen.fill()
}
