// The whole paper dragon, with its cuts marked as they stand at one step of building.
import browser
import vectors { vec2 }
import extra/space { Bounds }
import ../dragons/clutch { Dragon }
import ../rules/flat { Point2 }
import ../rules/joints { CutEdge }
import ../rules/mesh { Edge, Mesh }
import ./camera { Camera, Lens }
import ./colors { paper_color }
import ./facets { Facet, back_to_front, project }
import ./highlight { Highlight, Ring, lit_edges }
import ./pen { Pen, stroke_line }
import ./pencils { Pencil, joint_line }
import ./picking { seam_under }
import ./scene { subject_of }
import ./skin { ends_to_draw, paint_skin }
import ./viewpoints { viewpoint_for }

// The stage leaves room for a floor, which a portrait hasn't got.
const enlargement = 1.4

// These are in pixels.
const margin = 18.0
const short_seam = 40.0
const fold = Pencil { color: "rgb(21 17 29 / 0.35)", width: 1.0 }

// The facets are in the order to paint them.
pub data Portrait { lens: Lens, facets: List<Facet> }

pub fn Portrait.new(mesh: Mesh, camera: Camera, size: Point2) -> Portrait {
  lens = centered_lens(mesh, camera, size)
  facets = List
    .filled_by(mesh.faces.size, face => project(lens, face, :outside, mesh.points_of(face)))
    .filter_map(facet => facet)
    .filter(facet => facet.is_facing())
  Portrait { lens, facets: back_to_front(lens, facets) }
}

// The eye is where it is on the stage, since that's where `viewpoint_for` finds a clear view from.
fn centered_lens(mesh: Mesh, camera: Camera, size: Point2) -> Lens {
  var lens = camera.lens(subject_of(mesh), size)
  lens.focal *= enlargement
  lens.middle += size / 2.0 - lens.project(Bounds.from_points(mesh.corners).center())
  lens
}

// A camera that has the seam in view, if there is one, and just fits the dragon on the canvas.
pub fn whole_view(mesh: Mesh, seam: Size?, current: Camera, size: Point2) -> Camera {
  var camera = Camera { ..current, zoom: 1.0 }
  if seam is some(number) { camera = viewpoint_for(mesh, number, camera) }

  lens = centered_lens(mesh, camera, size)
  var reach = vec2(0.0, 0.0)
  for corner in mesh.corners { reach = reach.max((lens.project(corner) - size / 2.0).abs()) }
  camera.zoomed(min((size.x / 2.0 - margin) / reach.x, (size.y / 2.0 - margin) / reach.y))
}

pub fn paint_portrait(
  pen: Pen,
  dragon: Dragon,
  edges: [CutEdge],
  portrait: Portrait,
  lit: Highlight?,
) {
  mesh = dragon.body().mesh
  for facet in portrait.facets {
    color = paper_color(dragon, dragon.body().patches[facet.face])
    paint_skin(pen, dragon, color, portrait.lens.light(), facet)
    for side in 0..3 {
      cut = edges.first_where(cut => cut.edge == Edge { face: facet.face, side })
      ends = ends_to_draw(mesh, facet, side)
      stroke_line(pen, ends.0, ends.1, cut.map(its => joint_line(its.joint, ends).pencil) else fold)
    }
  }

  if lit is some(shown) { shown.paint_on_top(pen) }
}

// Unless it's been turned out of sight, the lit seam goes again over the seams that crowd it. Only
// that line's rim is painted, though the edges take clicks just as wide. A short seam could still
// be missed, so it gets a ring.
pub fn Portrait.highlight(self, mesh: Mesh, seam: Size) -> Highlight {
  edges = lit_edges(mesh, seam, @facets, (_, ends) => joint_line(:lit, ends))
  (from, to) = @ends_of(mesh, seam)
  (middle, length) = (from.mix(to, 0.5), (to - from).length())
  if seam_under(mesh, @facets, middle) != seam { return Highlight { seam, edges } }

  Highlight {
    seam,
    edges,
    on_top: joint_line(:lit, (from, to)),
    rings: if length < short_seam { [Ring { middle, radius: length / 2.0 + 11.0 }] } else { [] },
  }
}

pub fn Portrait.ends_of(self, mesh: Mesh, number: Size) -> (Point2, Point2) {
  seam = mesh.seams[number]
  (@lens.project(mesh.corners[seam.from]), @lens.project(mesh.corners[seam.to]))
}
