// Eyes, nostrils and scales. They're drawn on the face that they belong to, wherever that goes.
import math { pi, tau }
import vectors { vec2, vec3 }
import ../dragons/clay { Body, Patch }
import ../rules/flat { Point2, Triangle, incircle, weights_in }
import ../rules/mesh { Point3, normal_of }

pub table Ink | color: Literal {
  white       | "#fffdf4"
  dark        | "#231a2b"
  iris        | "#f2b134"
  shade       | "rgb(20 10 30 / 0.13)"
}

// Each point of the outline is given by the weights of the face's three corners.
pub data Mark { ink: Ink, outline: List<Point3> }

pub fn Mark.on(self, triangle: Triangle) -> List<Point2> {
  @outline.map(
    weights => triangle[0] * weights.x + triangle[1] * weights.y + triangle[2] * weights.z
  )
}

// For each face, its marks.
pub fn marks_of(body: Body) -> List<List<Mark>> {
  List.filled_by(body.patches.size, face => marks_on(body.mesh.points_of(face), body.patches[face]))
}

fn marks_on(points: [Point3; 3], patch: Patch) -> List<Mark> {
  triangle = upright(points)
  (center, radius) = incircle(triangle)
  shapes(patch).map(((ink, outline)) => Mark {
    ink,
    outline: outline.map(point => weights_in(triangle, center + point * radius)),
  })
}

// Shapes within a circle of radius 1, with x toward the nose and y up.
fn shapes(patch: Patch) -> List<(Ink, List<Point2>)> {
  match patch {
    :eye => [
      (:dark, oval(0.0, 0.0, 0.92, 0.92)),
      (:iris, oval(0.0, 0.0, 0.8, 0.8)),
      (:dark, oval(0.1, 0.0, 0.42, 0.68)),
      (:white, oval(-0.14, 0.32, 0.2, 0.2)),
    ]
    :snout => [(:dark, oval(-0.45, 0.1, 0.2, 0.27)), (:dark, oval(0.45, 0.1, 0.2, 0.27))]
    :scales => [
      (:shade, scale(0.3, 0.0)), (:shade, scale(-0.2, 0.36)), (:shade, scale(-0.2, -0.36)),
    ]
    :belly | :horn | :wing => []
  }
}

fn oval(x: F64, y: F64, half_width: F64, half_height: F64) -> List<Point2> {
  List.filled_by(20, step => {
    angle = tau * F64(step) / 20.0
    vec2(x + half_width * angle.cos(), y + half_height * angle.sin())
  })
}

// A crescent that bulges toward the tail.
fn scale(x: F64, y: F64) -> List<Point2> {
  List.filled_by(12, step => {
    angle = pi * F64(step) / 6.0
    bulge = if step < 6 { 0.38 } else { -0.2 }
    vec2(x - bulge * angle.sin(), y + 0.32 * angle.cos())
  })
}

// The face in its own plane, turned so that y is uphill and x is toward the nose.
fn upright(points: [Point3; 3]) -> Triangle {
  normal = normal_of(points)
  level = vec3(0.0, 1.0, 0.0).cross(normal).normalize() else vec3(1.0, 0.0, 0.0)
  up = normal.cross(level)
  ahead = if level.x < 0.0 { -level } else { level }
  [a, b, c] = points
  [vec2(a.dot(ahead), a.dot(up)), vec2(b.dot(ahead), b.dot(up)), vec2(c.dot(ahead), c.dot(up))]
}
