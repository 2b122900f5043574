// What each corner still needs, which the page shows by a pin in it.
import math { tau }
import extra/space { angle_between }
import ./cuts { Cuts }
import ./mesh { Edge, Mesh, next, previous }

// A pinched corner has no cut yet. A crowded one has more than a full turn of skin with no cut in
// it, which would wrap round onto itself, so it needs at least two cuts in all.
pub type Pin = pinched | crowded

pub fn pins_of(mesh: Mesh, cuts: Cuts) -> List<Pin?> {
  var found = List.filled(mesh.corners.size, some(Pin.pinched))
  for number, seam in mesh.seams {
    if cuts.has(number) { (found[seam.from], found[seam.to]) = (none, none) }
  }

  for face, its in mesh.faces {
    for side, corner in its.corners {
      if turn_before_cut(mesh, cuts, Edge { face, side }) > tau { found[corner] = :crowded }
    }
  }

  found
}

// Goes round the corner that an edge starts from, and adds up the faces' angles there, until it
// comes to a cut or back to the start.
fn turn_before_cut(mesh: Mesh, cuts: Cuts, start: Edge) -> F64 {
  var edge = start, turn = 0.0
  loop {
    points = mesh.points_of(edge.face)
    corner = points[edge.side]
    turn += angle_between(points[next(edge.side)] - corner, points[previous(edge.side)] - corner)

    far_edge = Edge { face: edge.face, side: previous(edge.side) }
    edge = mesh.across(far_edge)
    if cuts.has(mesh.seam_at(far_edge)) or edge == start { return turn }
  }
}
