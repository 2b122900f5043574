// Folds a finished rug back up along its hinges, as the paper model will be.
import vectors { vec3 }
import ../rules/mesh { Edge, Mesh, Point3, middle_of, next, normal_of, previous }
import ../rules/rug { Step }
import ./swing { part_way }

// Where each face is once every hinge has bent by this share of its angle on the body. The first
// face goes from where it's lying up to its place on the back, and carries the rest with it.
pub fn folded(
  mesh: Mesh,
  steps: [Step],
  first_lying: [Point3; 3],
  share: F64,
) -> List<[Point3; 3]> {
  var faces = List.filled(mesh.faces.size, first_lying)
  for step in steps {
    on_body = mesh.points_of(step.face)
    faces[step.face] = if step.hinge is some(side) {
      holder = mesh.across(Edge { face: step.face, side })
      bent(mesh, Edge { face: step.face, side }, Hinge(faces[holder.face], holder), share)
    } else {
      part_way(first_lying, on_body, share, middle_of(first_lying).mix(middle_of(on_body), share))
    }
  }

  // Whatever has swung below the floor props the rest up.
  lowest = faces.flat_map(points => points).map(point => point.y).min() else 0.0
  lift = vec3(0.0, max(first_lying[0].y - lowest, 0.0), 0.0)
  faces.map(([a, b, c]) => [a + lift, b + lift, c + lift])
}

// One edge of a face, with the directions along it, flat out across it, and up off the face.
data Hinge { from: Point3, to: Point3, along: Point3, across: Point3, up: Point3 }

fn Hinge.new(points: [Point3; 3], edge: Edge) -> Hinge {
  (from, to, up) = (points[next(edge.side)], points[edge.side], normal_of(points))
  along = (to - from).normalize_or_zero()
  Hinge { from, to, along, across: up.cross(along), up }
}

// The face that hangs by this edge from the hinge.
fn bent(mesh: Mesh, edge: Edge, hinge: Hinge, share: F64) -> [Point3; 3] {
  holder = mesh.across(edge)
  on_body = Hinge(mesh.points_of(holder.face), holder)
  apex = mesh.points_of(edge.face)[previous(edge.side)] - on_body.from
  (out, rise) = (apex.dot(on_body.across), apex.dot(on_body.up))
  angle = rise.atan2(out) * share
  sideways = (hinge.across * angle.cos() + hinge.up * angle.sin()) * out.hypot(rise)

  var points = [hinge.from; 3]
  points[next(edge.side)] = hinge.to
  points[previous(edge.side)] = hinge.from + hinge.along * apex.dot(on_body.along) + sideways
  points
}
