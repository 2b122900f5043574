// The rug as it's seen from straight above.
import browser
import vectors { vec2, vec3 }
import extra/gestures { Placement }
import ../rules/flat { Point2, Triangle, box_around }
import ../rules/mesh { Mesh }
import ../rules/shed { Shed }
import ./facets { Facet }
import ./falling { Falling }
import ./highlight { Highlight }
import ./pen { Pen, add_polygon, stroke_polygon }
import ./pencils { Pencil }
import ./skin { Look, paint_collisions, paint_facet }
import ./swing { laid_on_floor }

const margin = 22.0
const light = vec3(0.0, 0.8, 0.0)

// A face shows here for the last part of its fall, and fades in over that.
const first_seen = 0.6

pub data Plan {
  // Every face by its number, where it lies or would if it fell now.
  outlines: List<Triangle>,
  linking: List<Size>,
  lying: List<Facet>,
  opacities: List<F64>,
  pixels_per_unit: F64,
}

pub fn Plan.new(mesh: Mesh, shed: Shed, falling: Falling, size: Point2, zoom: Placement) -> Plan {
  triangles = falling.triangles(mesh)
  box = box_around(triangles.flat_map(triangle => triangle))
  room = (size - vec2(margin, margin) * 2.0).max(vec2(1.0, 1.0))
  scale = min(room.x / box.size().x, room.y / box.size().y) * zoom.scale
  origin = size / 2.0 * zoom.scale + vec2(zoom.x, zoom.y) - box.middle().times(vec2(scale, -scale))
  outlines = triangles.map(triangle => placed(triangle, origin, scale))

  weight = (scale / 36.0).clamp(0.45, 1.0)
  var lying = List<Facet>(), opacities = List<F64>()
  for face, screen in outlines {
    opacity = (falling.progress(face) - first_seen) / (1.0 - first_seen)
    if opacity <= 0.0 { continue }
    points = laid_on_floor(triangles[face], 0.0)
    lying.push(Facet { face, layer: :outside, points, screen, weight })
    opacities.push(opacity)
  }

  Plan { outlines, linking: shed.linking_faces(mesh), lying, opacities, pixels_per_unit: scale }
}

fn placed(triangle: Triangle, origin: Point2, scale: F64) -> Triangle {
  [a, b, c] = triangle
  flip = vec2(scale, -scale)
  [origin + a.times(flip), origin + b.times(flip), origin + c.times(flip)]
}

pub fn paint_plan(pen: Pen, look: Look, plan: Plan, spotlight: Highlight?) {
  pen.begin_path()
  for outline in plan.outlines { add_polygon(pen, outline) }
  pen.fill_style = "rgb(190 170 255 / 0.07)"
  pen.fill()

  for face in plan.linking {
    stroke_polygon(pen, plan.outlines[face], Pencil { color: "rgb(190 170 255 / 0.3)", width: 1.0 })
  }

  for i, facet in plan.lying {
    pen.global_alpha = plan.opacities[i]
    paint_facet(pen, look, light, facet)
  }

  pen.global_alpha = 1.0
  paint_collisions(pen, look, plan.lying)
  if spotlight is some(shown) { shown.paint_on_top(pen) }
}
