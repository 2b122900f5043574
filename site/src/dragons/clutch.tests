import math { tau }
import extra/space/shapes { Ray }
import ../rules/cuts { Cuts }
import ../rules/shed { Shed }
import ../rules/mesh { Mesh, next }

test "each dragon is a ball, with no handles, and its faces look outward" {
  mesh = each(Dragon.all).body().mesh
  expect mesh.corners.size - mesh.seams.size + mesh.faces.size == 2

  var volume = 0.0
  for face in 0..mesh.faces.size {
    [a, b, c] = mesh.points_of(face)
    volume += a.dot(b.cross(c)) / 6.0
  }

  expect volume > 10.0
}

test "no seam passes through a face, so the model can be built" {
  mesh = each(Dragon.all).body().mesh
  for seam in mesh.seams {
    (from, to) = (mesh.corners[seam.from], mesh.corners[seam.to])
    ray = Ray(from, to - from) else panic("a seam has some length")
    for number, face in mesh.faces {
      if face.corners.has(seam.from) or face.corners.has(seam.to) { continue }
      [a, b, c] = mesh.points_of(number)
      hit = ray.intersect_triangle(a, b, c) else continue
      expect (ray.at(hit) - from).length() > (to - from).length()
    }
  }
}

// The angles of all the faces that meet at a corner.
fn turn_round(mesh: Mesh, corner: Size) -> F64 {
  var turn = 0.0
  for number, face in mesh.faces {
    at = face.corners.find(corner) else continue
    points = mesh.points_of(number)
    (one, other) = (points[next(at)] - points[at], points[next(next(at))] - points[at])
    turn += one.cross(other).length().atan2(one.dot(other))
  }

  turn
}

test "no corner is flat already, so each one really needs a cut" {
  mesh = each(Dragon.all).body().mesh
  for corner in 0..mesh.corners.size {
    expect (turn_round(mesh, corner) - tau).abs().to_degrees() > 3.0
  }
}

test "each dragon can be shed cleanly, with no collision on the way" {
  dragon = each(Dragon.all)
  var made = Cuts()
  for number in dragon.guide() {
    expect Shed(dragon.body().mesh, made, guide: dragon.guide()).stage() == :curved
    made.add(number)
    expect Shed(dragon.body().mesh, made, guide: dragon.guide()).collisions.is_empty()
  }

  expect Shed(dragon.body().mesh, made).stage() == :clean
}
