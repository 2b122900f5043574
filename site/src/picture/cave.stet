// Paints the cave: its floor, the skin that has fallen there, and the dragon above.
import browser
import math { tau }
import vectors { vec3 }
import ../rules/flat { area_of }
import ../rules/mesh { Mesh, Point3 }
import ./camera { Lens }
import ./pen { Pen, add_polygon, fill_polygon }
import ./picking { Highlight, bands_along }
import ./scene { Scene }
import ./skin {
  Brush, Look, lit_width, paint_collisions, paint_facet, paint_spotlight, rings_round,
}

const paving_rings = 7
const paving_width = 3.4

// Lines are this much thinner on the floor.
const floor_weight = 0.6

fn line_weight(lens: Lens) -> F64 {
  (lens.focal / lens.depth(vec3(0.0, 0.0, 0.0)) / 42.0).clamp(0.55, 1.0)
}

// Where `paint_cave` shows a spotlit seam.
pub fn highlight_in_cave(mesh: Mesh, seam: Size, scene: Scene, lens: Lens) -> Highlight {
  width = lit_width * line_weight(lens)
  on_floor = bands_along(mesh, seam, scene.lying, width * floor_weight, later: scene.raised)
  above = bands_along(mesh, seam, scene.raised, width)
  Highlight { seam, bands: on_floor + above + rings_round(mesh, seam, scene.raised) }
}

pub fn paint_cave(pen: Pen, look: Look, scene: Scene, lens: Lens) {
  light = lens.light()
  weight = line_weight(lens)

  // From below, the floor isn't there, so that the belly can be reached. It fades on the way down.
  floor_opacity = ((lens.eye.y - scene.floor) / 8.0).clamp(0.0, 1.0)
  if floor_opacity > 0.0 {
    pen.global_alpha = floor_opacity
    paint_paving(pen, lens, scene.floor)
    for facet in scene.lying {
      paint_facet(pen, look, Brush { light, weight: weight * floor_weight }, facet)
    }

    paint_shadows(pen, scene, lens)
    paint_collisions(pen, look, scene.lying)
    pen.global_alpha = 1.0
  }

  for facet in scene.raised { paint_facet(pen, look, Brush { light, weight }, facet) }
  paint_spotlight(pen, look, scene.raised)
}

// Rings of flagstones, which fade into the dark.
fn paint_paving(pen: Pen, lens: Lens, floor: F64) {
  for ring in 0..paving_rings {
    count = 6 + 6 * ring
    for stone in 0..count {
      corners = flagstone(ring, stone, count, floor)
      if not corners.all(corner => lens.sees(corner)) { continue }
      lightness = 34 + (stone * 7 + ring * 3) % 5
      opacity = 0.62 * (1.0 - F64(ring) / F64(paving_rings)).pow(1.4)
      fill_polygon(
        pen,
        corners.map(corner => lens.project(corner)),
        "hsl(268 16% {lightness}% / {opacity})",
      )
    }
  }
}

fn flagstone(ring: Int, stone: Int, count: Int, floor: F64) -> List<Point3> {
  (inner, outer) = (paving_width * F64(ring) + 0.12, paving_width * F64(ring + 1))
  joint = 0.06 / outer
  (start, end) = (tau * F64(stone) / F64(count) + joint, tau * F64(stone + 1) / F64(count) - joint)
  middle = (start + end) / 2.0
  [
    (inner, start),
    (outer, start),
    (outer, middle),
    (outer, end),
    (inner, end),
    (inner, middle),
  ].map(
    ((radius, angle)) => vec3(
      radius * (angle + F64(ring)).cos(),
      floor,
      radius * (angle + F64(ring)).sin(),
    )
  )
}

// The outlines make one path and all run the same way, so that where they overlap it's no darker.
fn paint_shadows(pen: Pen, scene: Scene, lens: Lens) {
  pen.begin_path()
  for points in scene.casting_shadows {
    below = points.map(point => vec3(point.x, scene.floor, point.z))
    if not below.all(point => lens.sees(point)) { continue }
    outline = below.map(point => lens.project(point))
    add_polygon(pen, if area_of(outline) < 0.0 { outline } else { outline.reversed() })
  }

  pen.fill_style = "rgb(12 6 22 / 0.3)"
  pen.fill()
}
