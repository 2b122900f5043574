// Paints facets of skin, with their seams and whatever is wrong with them.
import browser
import vectors { vec2 }
import ../dragons/clutch { Dragon }
import ../rules/flat { Point2, area_of, box_around, ends_of }
import ../rules/mesh { Mesh, Point3, Side, next, normal_of }
import ../rules/pins { Pin }
import ../rules/shed { Shed }
import ./colors { Color, color_of }
import ./facets { Facet, ends_of_seam, shared_part }
import ./marks { Mark, marks_of }
import ./pen { Pen, fill_dot, fill_polygon, stroke_circle, stroke_line }
import ./pencils { Dashes, Pencil }
import ./picking { Band }

const all_marks: List<List<List<Mark>>> = Dragon.all.map(dragon => marks_of(dragon.body()))

const seam_color = "#1d1726"
const cut_color = "#ffffff"
const pointed_color = "#ffe14d"
const warning_color = "#ff9419"
const loose_color = Color { hue: 28.0, saturation: 95.0, lightness: 56.0 }
const colliding_color = Color { hue: 350.0, saturation: 72.0, lightness: 50.0 }
const overlap_color = "rgb(255 228 235 / 0.6)"

// These are in pixels, and the widths take in the dark rims.
pub const ring_radius = 15.0
pub const lit_width = 11.0
const ring_width = 6.0
const hinge_dashes = Dashes { length: 4.0, gap: 5.6 }

// All that decides how the skin looks, on either canvas.
pub data Look {
  dragon: Dragon,
  shed: Shed,
  // The seams that are picked out in yellow, and the one of them that's ringed.
  lit: List<Size>,
  spotlit: Size?,
  // The seams whose cut would drop something, and the faces that it would drop.
  warned: List<Size>,
  at_risk: List<Size>,
}

// The light is the direction that it comes from, and the weight scales the widths of lines.
pub data Brush { light: Point3, weight: F64 }

pub fn paint_facet(pen: Pen, look: Look, brush: Brush, facet: Facet) {
  paint_skin(pen, look.dragon, surface_color(look, facet), brush.light, facet)
  paint_seams(pen, look, brush, facet)
  for k, corner in look.dragon.body().mesh.faces[facet.face].corners {
    if look.shed.pins[corner] is some(pin) { paint_pin(pen, pin, facet.screen[k], brush.weight) }
  }
}

pub fn paint_skin(pen: Pen, dragon: Dragon, color: Color, light: Point3, facet: Facet) {
  brightness =
    normal_of(facet.points).dot(light) * (if facet.layer == :lining { -1.0 } else { 1.0 })
  fill_polygon(pen, facet.screen, color.lighter(20.0 * brightness - 11.0).css())
  if facet.layer == :lining { return }

  for mark in all_marks[Int(dragon)][facet.face] {
    fill_polygon(pen, mark.on(facet.screen), mark.ink.color)
  }
}

fn surface_color(look: Look, facet: Facet) -> Color {
  if look.at_risk.has(facet.face) or look.shed.is_loose[facet.face] { return loose_color }
  if look.shed.is_colliding(facet.face) { return colliding_color }
  color_of(look.dragon, facet.layer, look.dragon.body().patches[facet.face])
}

fn paint_seams(pen: Pen, look: Look, brush: Brush, facet: Facet) {
  mesh = look.dragon.body().mesh
  for side, seam in mesh.faces[facet.face].seams {
    (from, to) = ends_to_draw(mesh, facet, side)
    for pencil in take pencils_for(look, seam) {
      stroke_line(pen, from, to, pencil.scaled(brush.weight))
    }
  }
}

// Both of a seam's faces draw it. They start from the same end, so that their dashes agree.
pub fn ends_to_draw(mesh: Mesh, facet: Facet, side: Side) -> (Point2, Point2) {
  corners = mesh.faces[facet.face].corners
  (here, there) = ends_of(facet.screen, side)
  if corners[side] < corners[next(side)] { (here, there) } else { (there, here) }
}

// The lines that make up a seam, from the bottom one to the top.
fn pencils_for(look: Look, seam: Size) -> List<Pencil> {
  var pencils = List<Pencil>()
  if look.warned.has(seam) or look.lit.has(seam) {
    pencils.push(Pencil { color: seam_color, width: lit_width })
    pencils.push(Pencil {
      color: if look.warned.has(seam) { warning_color } else { pointed_color },
      width: 8.0,
    })
  }

  match look.shed.seams[seam] {
    :whole => pencils.push(Pencil { color: seam_color, width: 1.8 })
    :hinge => pencils.push(Pencil { color: seam_color, width: 1.4, dashes: hinge_dashes })
    :cut => {
      if pencils.is_empty() {
        pencils.push(Pencil { color: color_of(look.dragon, :fresh, :scales).css(), width: 5.5 })
      }

      pencils.push(Pencil { color: cut_color, width: 2.6 })
    }
  }

  pencils
}

fn paint_pin(pen: Pen, pin: Pin, at: Point2, weight: F64) {
  match pin {
    :pinched => {
      fill_dot(pen, at, 5.0 * weight, seam_color)
      fill_dot(pen, at, 3.3 * weight, "#ffd98a")
    }
    :crowded => {
      fill_polygon(pen, diamond(at, 8.0 * weight), seam_color)
      fill_polygon(pen, diamond(at, 5.6 * weight), "#ff9ecb")
    }
  }
}

fn diamond(center: Point2, radius: F64) -> List<Point2> {
  [vec2(1.0, 0.0), vec2(0.0, 1.0), vec2(-1.0, 0.0), vec2(0.0, -1.0)].map(
    way => center + way * radius
  )
}

// Fills in just where the faces on the floor overlap. A sliver could be missed, so it gets a ring.
pub fn paint_collisions(pen: Pen, look: Look, lying: [Facet]) {
  for pair in look.shed.collisions {
    first = lying.first_where(facet => facet.face == pair.first) else continue
    second = lying.first_where(facet => facet.face == pair.second) else continue
    shared = shared_part(first, second)
    if shared.is_empty() { continue }

    fill_polygon(pen, shared, overlap_color)
    if area_of(shared) < 40.0 {
      stroke_circle(pen, box_around(shared).middle(), 9.0, Pencil {
        color: overlap_color,
        width: 2.0,
      })
    }
  }
}

// A ring is the rim of a band that has no length.
pub fn ring_at(middle: Point2, radius: F64) -> Band {
  Band { from: middle, to: middle, radius: radius + ring_width / 2.0 }
}

// A seam is ringed wherever one of its edges is painted.
pub fn rings_round(mesh: Mesh, seam: Size, facets: [Facet]) -> List<Band> {
  facets
    .filter_map(facet => ends_of_seam(mesh, facet, seam))
    .map(((from, to)) => ring_at(from.mix(to, 0.5), ring_radius))
}

pub fn paint_spotlight(pen: Pen, look: Look, facets: [Facet]) {
  for ring in rings_round(look.dragon.body().mesh, look.spotlit else return, facets) {
    paint_ring(pen, ring)
  }
}

pub fn paint_ring(pen: Pen, ring: Band) {
  radius = ring.radius - ring_width / 2.0
  stroke_circle(pen, ring.from, radius, Pencil { color: seam_color, width: ring_width })
  stroke_circle(pen, ring.from, radius, Pencil { color: pointed_color, width: 3.0 })
}
