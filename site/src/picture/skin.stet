// Paints facets of skin, with their seams and whatever is wrong with them.
import browser
import vectors { vec2 }
import ../dragons/clutch { Dragon }
import ../rules/flat { Point2, area_of, box_around, ends_of }
import ../rules/mesh { Mesh, Point3, Side, next, normal_of }
import ../rules/pins { Pin }
import ../rules/shed { Shed }
import ./colors { Color, color_of }
import ./facets { Facet, ends_of_seam, shared_part }
import ./highlight { Highlight, Ring, lit_edges }
import ./marks { Mark, marks_of }
import ./pen { Pen, fill_dot, fill_polygon, stroke_circle, stroke_line, stroke_seam }
import ./pencils { Dashes, Pencil, SeamLine, lit_color, seam_color }

const all_marks: List<List<List<Mark>>> = Dragon.all.map(dragon => marks_of(dragon.body()))

const cut_color = "#ffffff"
const warning_color = "#ff9419"
const loose_color = Color { hue: 28.0, saturation: 95.0, lightness: 56.0 }
const colliding_color = Color { hue: 350.0, saturation: 72.0, lightness: 50.0 }
const overlap_color = "rgb(255 228 235 / 0.6)"

// These are in pixels.
pub const ring_radius = 15.0
const hinge_dashes = Dashes { length: 4.0, gap: 5.6 }

// All that decides how the skin looks, on either canvas.
pub data Look {
  dragon: Dragon,
  shed: Shed,
  // The seams that are picked out in yellow.
  lit: List<Size>,
  // The seams whose cut would drop something, and the faces that it would drop.
  warned: List<Size>,
  at_risk: List<Size>,
}

// The light is the direction that it comes from.
pub fn paint_facet(pen: Pen, look: Look, light: Point3, facet: Facet) {
  paint_skin(pen, look.dragon, surface_color(look, facet), light, facet)
  paint_seams(pen, look, facet)
  for k, corner in look.dragon.body().mesh.faces[facet.face].corners {
    if look.shed.pins[corner] is some(pin) { paint_pin(pen, pin, facet.screen[k], facet.weight) }
  }
}

pub fn paint_skin(pen: Pen, dragon: Dragon, color: Color, light: Point3, facet: Facet) {
  brightness =
    normal_of(facet.points).dot(light) * (if facet.layer == :lining { -1.0 } else { 1.0 })
  fill_polygon(pen, facet.screen, color.lighter(20.0 * brightness - 11.0).css())
  if facet.layer == :lining { return }

  for mark in all_marks[Int(dragon)][facet.face] {
    fill_polygon(pen, mark.on(facet.screen), mark.ink.color)
  }
}

fn surface_color(look: Look, facet: Facet) -> Color {
  if look.at_risk.has(facet.face) or look.shed.is_loose[facet.face] { return loose_color }
  if look.shed.is_colliding(facet.face) { return colliding_color }
  color_of(look.dragon, facet.layer, look.dragon.body().patches[facet.face])
}

fn paint_seams(pen: Pen, look: Look, facet: Facet) {
  mesh = look.dragon.body().mesh
  for side, seam in mesh.faces[facet.face].seams {
    (from, to) = ends_to_draw(mesh, facet, side)
    is_lit = look.warned.has(seam) or look.lit.has(seam)
    if is_lit {
      color = if look.warned.has(seam) { warning_color } else { lit_color }
      stroke_seam(pen, lit_line(facet, (from, to), color))
    }

    for pencil in take pencils_for(look, seam, is_lit) {
      stroke_line(pen, from, to, pencil.scaled(facet.weight))
    }
  }
}

// Both of a seam's faces draw it. They start from the same end, so that their dashes agree.
pub fn ends_to_draw(mesh: Mesh, facet: Facet, side: Side) -> (Point2, Point2) {
  corners = mesh.faces[facet.face].corners
  (here, there) = ends_of(facet.screen, side)
  if corners[side] < corners[next(side)] { (here, there) } else { (there, here) }
}

fn lit_line(facet: Facet, ends: (Point2, Point2), color: Str) -> SeamLine {
  SeamLine {
    from: ends.0,
    to: ends.1,
    pencil: Pencil { color, width: 8.0 * facet.weight },
    rim: Pencil { color: seam_color, width: 11.0 * facet.weight },
  }
}

// A hinted or picked seam is ringed on these facets. It's lit on them, and on those beneath them.
pub fn spotlight_on(mesh: Mesh, seam: Size, facets: [Facet], beneath: [Facet] = []) -> Highlight {
  painted = beneath + facets
  edges = lit_edges(mesh, seam, painted, (facet, ends) => lit_line(facet, ends, lit_color))
  rings = facets
    .filter_map(facet => ends_of_seam(mesh, facet, seam))
    .map(((from, to)) => Ring { middle: from.mix(to, 0.5), radius: ring_radius })
  Highlight { seam, edges, rings }
}

// The lines that say whether a seam is whole, a hinge or cut, from the bottom one to the top.
fn pencils_for(look: Look, seam: Size, is_lit: Bool) -> List<Pencil> {
  var pencils = List<Pencil>()
  match look.shed.seams[seam] {
    :whole => pencils.push(Pencil { color: seam_color, width: 1.8 })
    :hinge => pencils.push(Pencil { color: seam_color, width: 1.4, dashes: hinge_dashes })
    :cut => {
      if not is_lit {
        pencils.push(Pencil { color: color_of(look.dragon, :fresh, :scales).css(), width: 5.5 })
      }

      pencils.push(Pencil { color: cut_color, width: 2.6 })
    }
  }

  pencils
}

fn paint_pin(pen: Pen, pin: Pin, at: Point2, weight: F64) {
  match pin {
    :pinched => {
      fill_dot(pen, at, 5.0 * weight, seam_color)
      fill_dot(pen, at, 3.3 * weight, "#ffd98a")
    }
    :crowded => {
      fill_polygon(pen, diamond(at, 8.0 * weight), seam_color)
      fill_polygon(pen, diamond(at, 5.6 * weight), "#ff9ecb")
    }
  }
}

fn diamond(center: Point2, radius: F64) -> List<Point2> {
  [vec2(1.0, 0.0), vec2(0.0, 1.0), vec2(-1.0, 0.0), vec2(0.0, -1.0)].map(
    way => center + way * radius
  )
}

// Fills in just where the faces on the floor overlap. A sliver could be missed, so it gets a ring.
pub fn paint_collisions(pen: Pen, look: Look, lying: [Facet]) {
  for pair in look.shed.collisions {
    first = lying.first_where(facet => facet.face == pair.first) else continue
    second = lying.first_where(facet => facet.face == pair.second) else continue
    shared = shared_part(first, second)
    if shared.is_empty() { continue }

    fill_polygon(pen, shared, overlap_color)
    if area_of(shared) < 40.0 {
      stroke_circle(pen, box_around(shared).middle(), 9.0, Pencil {
        color: overlap_color,
        width: 2.0,
      })
    }
  }
}
