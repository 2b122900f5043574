// Unrolls a skin onto the floor, scales up.
import vectors { vec2 }
import ./cuts { Cuts }
import ./flat { Box2, Heading, Point2, Triangle, box_around, is_true_shape, lay }
import ./mesh { Edge, Mesh, Side, next }

// How far apart separate pieces are laid.
const gap = 1.5

// A face, and the side by which it hangs from an earlier one. A piece's first face has none.
pub data Step { face: Size, hinge: Side? }

pub data Rug {
  // Where each face lies, by its number.
  triangles: List<Triangle>,
  // The order in which the faces were laid.
  steps: List<Step>,
}

// Whether there's one triangle for each face, and it's that face's shape.
pub spec fn shows_every_face(mesh: Mesh, triangles: [Triangle]) -> Bool {
  triangles.size == mesh.faces.size
    and every face, triangle in triangles { is_true_shape(triangle, mesh.points_of(face)) }
}

// Where the skin is still curved, this goes on as if the seams that it doesn't need had been cut.
// So every face has a place, though only the faces that are freed can really lie there.
pub fn unroll(mesh: Mesh, cuts: Cuts) -> Rug {
  claim shows_every_face(mesh, result.triangles)

  var triangles = List.filled_by(mesh.faces.size, face => lay_below(mesh, face, vec2(0.0, 0.0)))
  var steps = List<Step>()
  for piece in walk_pieces(mesh, cuts) {
    lay_piece(mesh, piece, vec2(0.0, 0.0), edit triangles)
    if not steps.is_empty() {
      shift = shift_beside(box_of(piece, triangles), box_of(steps, triangles))
      lay_piece(mesh, piece, shift, edit triangles)
    }

    steps.extend(piece)
  }

  Rug { triangles, steps }
}

fn lay_piece(mesh: Mesh, piece: [Step], shift: Point2, edit triangles: List<Triangle>) {
  proved require every face, triangle in triangles { is_true_shape(triangle, mesh.points_of(face)) }
  claim triangles.size == old triangles.size
  claim every face, triangle in triangles { is_true_shape(triangle, mesh.points_of(face)) }

  for step in piece {
    triangles[step.face] = if step.hinge is some(side) {
      holder = mesh.across(Edge { face: step.face, side })
      held_by = triangles[holder.face]
      lay(
        mesh.points_of(step.face),
        side,
        Heading(held_by[next(holder.side)], held_by[holder.side]),
      )
    } else {
      lay_below(mesh, step.face, shift)
    }
  }
}

// Lays a face under where it is on the body. The floor's y runs the opposite way to the body's z.
fn lay_below(mesh: Mesh, face: Size, shift: Point2) -> Triangle {
  points = mesh.points_of(face)
  (from, toward) = (vec2(points[0].x, -points[0].z), vec2(points[1].x, -points[1].z))
  lay(points, 0, Heading(from + shift, toward + shift))
}

// Puts a piece to the right of what's been laid, or below it if that's the shorter way round.
fn shift_beside(piece: Box2, laid: Box2) -> Point2 {
  centered = laid.middle() - piece.middle()
  if laid.size().x < laid.size().y {
    vec2(laid.high.x + gap - piece.low.x, centered.y)
  } else {
    vec2(centered.x, laid.low.y - gap - piece.high.y)
  }
}

fn box_of(steps: [Step], triangles: [Triangle]) -> Box2 {
  box_around(steps.flat_map(step => triangles[step.face]))
}

// The steps for each piece, with the largest piece first so that it stays where it was.
fn walk_pieces(mesh: Mesh, cuts: Cuts) -> List<List<Step>> {
  var is_reached = List.filled(mesh.faces.size, false)
  var pieces = List<List<Step>>()
  for first in 0..mesh.faces.size {
    if not is_reached[first] { pieces.push(walk(mesh, cuts, first, edit is_reached)) }
  }

  pieces.sorted_by(piece => -piece.size)
}

// Spreads out from one face across the whole seams, nearest faces first.
fn walk(mesh: Mesh, cuts: Cuts, first: Size, edit is_reached: List<Bool>) -> List<Step> {
  var steps: List<Step> = [Step { face: first, hinge: none }]
  is_reached[first] = true
  var done = 0
  while done < steps.size {
    for side in 0..3 {
      edge = Edge { face: steps[done].face, side }
      other = mesh.across(edge)
      if cuts.has(mesh.seam_at(edge)) or is_reached[other.face] { continue }
      is_reached[other.face] = true
      steps.push(Step { face: other.face, hinge: other.side })
    }

    done += 1
  }

  steps
}

// The face that this step's face hangs from.
pub fn Step.holder(self, mesh: Mesh) -> Size? {
  mesh.across(Edge { face: @face, side: try @hinge }).face
}

pub fn Step.hinge_seam(self, mesh: Mesh) -> Size? {
  mesh.seam_at(Edge { face: @face, side: try @hinge })
}
