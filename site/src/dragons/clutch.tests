import math { tau }
import random
import vectors { vec2 }
import extra/space/shapes { Ray }
import ../rules/cuts { Cuts, numbers_in }
import ../rules/flat { Heading, incircle, lay }
import ../rules/search { Goal, completed, untangle }
import ../rules/shed { Shed }
import ../rules/mesh { Mesh, next }

test "each dragon is a ball, with no handles, and its faces look outward" {
  mesh = each(Dragon.all).body().mesh
  expect mesh.corners.size - mesh.seams.size + mesh.faces.size == 2

  var volume = 0.0
  for face in 0..mesh.faces.size {
    [a, b, c] = mesh.points_of(face)
    volume += a.dot(b.cross(c)) / 6.0
  }

  expect volume > 10.0
}

test "no seam passes through a face, so the model can be built" {
  mesh = each(Dragon.all).body().mesh
  for seam in mesh.seams {
    (from, to) = (mesh.corners[seam.from], mesh.corners[seam.to])
    ray = Ray(from, to - from) else panic("a seam has some length")
    for number, face in mesh.faces {
      if face.corners.has(seam.from) or face.corners.has(seam.to) { continue }
      [a, b, c] = mesh.points_of(number)
      hit = ray.intersect_triangle(a, b, c) else continue
      expect (ray.at(hit) - from).length() > (to - from).length()
    }
  }
}

// The angles of all the faces that meet at a corner.
fn turn_round(mesh: Mesh, corner: Size) -> F64 {
  var turn = 0.0
  for number, face in mesh.faces {
    at = face.corners.find(corner) else continue
    points = mesh.points_of(number)
    (one, other) = (points[next(at)] - points[at], points[next(next(at))] - points[at])
    turn += one.cross(other).length().atan2(one.dot(other))
  }

  turn
}

test "no corner is flat already, so each one really needs a cut" {
  mesh = each(Dragon.all).body().mesh
  for corner in 0..mesh.corners.size {
    expect (turn_round(mesh, corner) - tau).abs().to_degrees() > 3.0
  }
}

test "each dragon can be shed cleanly, with no collision on the way" {
  dragon = each(Dragon.all)
  var made = Cuts()
  for number in dragon.guide() {
    expect Shed(dragon.body().mesh, made, guide: dragon.guide()).stage() == :curved
    made.add(number)
    expect Shed(dragon.body().mesh, made, guide: dragon.guide()).collisions.is_empty()
  }

  expect Shed(dragon.body().mesh, made).stage() == :clean
}

// Run this with `stet eval`, and try other seeds if it gives none.
fn find_guide(dragon: Dragon, seed: Int) -> List<Size>? {
  mesh = dragon.body().mesh
  var rng = random.new(seed)
  found = untangle(mesh, completed(mesh, Cuts(), []), Goal { tries: 5000 }, edit rng)
  if found.collisions.is_empty() { numbers_in(found.cuts) } else { none }
}

expect find_guide(:pip, 1) is not none

test "no face is too thin to click or to number" {
  mesh = each(Dragon.all).body().mesh
  for face in 0..mesh.faces.size {
    (_, radius) = incircle(lay(mesh.points_of(face), 0, Heading(vec2(0.0, 0.0), vec2(1.0, 0.0))))
    expect radius > 0.3
  }
}
