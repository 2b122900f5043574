// Triangles on the floor, and how one face is laid there without stretching it.
import vectors { Vec2, vec2, vec3 }
import ./mesh { Point3, Side, next, previous }

pub type Point2 = Vec2<F64>
pub type Triangle = [Point2; 3]

pub fn ends_of(triangle: Triangle, side: Side) -> (Point2, Point2) {
  (triangle[side], triangle[next(side)])
}

// The limits on sizes in this file are far beyond any dragon's. They bound the rounding, for
// proofs.
type Coordinate = F64 where -1000.0 <= it <= 1000.0
type Length = F64 where -100.0 <= it <= 100.0
type SquaredLength = F64 where 0.001 <= it <= 1000.0

// A place on the floor, and a direction from there whose length is 1.
pub data Heading { x: Coordinate, y: Coordinate, dx: F64, dy: F64 }
  where dx.abs() <= 1.1 and dy.abs() <= 1.1 and (dx * dx + dy * dy - 1.0).abs() <= 1e-14

pub fn Heading.new(from: Point2, toward: Point2) -> Heading {
  direction = (toward - from).normalize() else vec2(1.0, 0.0)
  Heading { x: from.x, y: from.y, dx: direction.x, dy: direction.y }
}

fn Heading.go(self, ahead: Length, left: Length) -> Point2 {
  vec2(@x + @dx * ahead - @dy * left, @y + @dy * ahead + @dx * left)
}

// Whether each side of the flat triangle is as long as that side of the face, but for rounding, and
// it isn't the face's mirror image.
pub spec fn is_true_shape(flat: Triangle, face: [Point3; 3]) -> Bool {
  is_counterclockwise(flat[0], flat[1], flat[2])
    and is_same_length(flat[0], flat[1], face[0], face[1])
    and is_same_length(flat[1], flat[2], face[1], face[2])
    and is_same_length(flat[2], flat[0], face[2], face[0])
}

// A face's corners run counterclockwise from outside, so they do on the floor if it lies scales up.
spec fn is_counterclockwise(a: Point2, b: Point2, c: Point2) -> Bool { (b - a).cross(c - a) > 0.0 }

spec fn is_same_length(a: Point2, b: Point2, p: Point3, q: Point3) -> Bool {
  ((b - a).length_squared() - (q - p).length_squared()).abs() <= 1e-5
}

// Lays a face right side up, so that the given side of it starts at the heading and runs along it.
pub fn lay(face: [Point3; 3], side: Side, heading: Heading) -> Triangle {
  claim is_true_shape(result, face)

  lengths = [
    (face[1] - face[0]).length_squared(),
    (face[2] - face[1]).length_squared(),
    (face[0] - face[2]).length_squared(),
  ]
  [a, b, c] = outline(lengths[side], lengths[next(side)], lengths[previous(side)], heading)
  match side {
    0 => [a, b, c]
    1 => [c, a, b]
    else => [b, c, a]
  }
}

// The triangle whose sides have these squared lengths, with its first side along the heading.
fn outline(
  first: SquaredLength,
  second: SquaredLength,
  third: SquaredLength,
  heading: Heading,
) -> Triangle {
  claim ((result[1] - result[0]).length_squared() - first).abs() <= 1e-5
  claim ((result[2] - result[1]).length_squared() - second).abs() <= 1e-5
  claim ((result[0] - result[2]).length_squared() - third).abs() <= 1e-5
  claim is_counterclockwise(result[0], result[1], result[2])
  claim is_counterclockwise(result[1], result[2], result[0])
  claim is_counterclockwise(result[2], result[0], result[1])

  base: Length = first.sqrt()
  along: Length = (first + third - second) / (2.0 * base)
  squared_height: SquaredLength = third - along * along
  [heading.go(0.0, 0.0), heading.go(base, 0.0), heading.go(along, squared_height.sqrt())]
}

// An upright box round some points.
pub data Box2 { low: Point2, high: Point2 }

pub fn box_around(points: [Point2]) -> Box2 {
  first = points.first() else vec2(0.0, 0.0)
  var box = Box2 { low: first, high: first }
  for point in points {
    box = Box2 { low: box.low.min(point), high: box.high.max(point) }
  }

  box
}

pub fn Box2.size(self) -> Point2 { @high - @low }
pub fn Box2.middle(self) -> Point2 { (@low + @high) / 2.0 }

pub fn Box2.meets(self, other: Box2) -> Bool {
  @low.x < other.high.x
    and other.low.x < @high.x
    and @low.y < other.high.y
    and other.low.y < @high.y
}

// The part of the floor that two counterclockwise triangles share, as a polygon.
pub fn common_part(one: Triangle, other: Triangle) -> List<Point2> {
  var polygon: List<Point2> = [one[0], one[1], one[2]]
  for side in 0..3 {
    polygon = part_to_left(polygon, other[side], other[next(side)])
  }

  polygon
}

fn part_to_left(polygon: [Point2], from: Point2, to: Point2) -> List<Point2> {
  var kept = List<Point2>()
  for i, point in polygon {
    following = polygon[(i + 1) % polygon.size]
    (here, there) = ((to - from).cross(point - from), (to - from).cross(following - from))
    if here >= 0.0 { kept.push(point) }
    if here * there < 0.0 { kept.push(point.mix(following, here / (here - there))) }
  }

  kept
}

// This is negative if the corners run clockwise.
pub fn area_of(polygon: [Point2]) -> F64 {
  var twice = 0.0
  for i, point in polygon { twice += point.cross(polygon[(i + 1) % polygon.size]) }
  twice / 2.0
}

// The center and the radius of the largest circle that fits in a triangle.
pub fn incircle(triangle: Triangle) -> (Point2, F64) {
  [a, b, c] = triangle
  (across_a, across_b, across_c) = ((c - b).length(), (a - c).length(), (b - a).length())
  around = across_a + across_b + across_c
  ((a * across_a + b * across_b + c * across_c) / around, 2.0 * area_of(triangle).abs() / around)
}

// The weights of a triangle's three corners that add up to this point.
pub fn weights_in(triangle: Triangle, point: Point2) -> Point3 {
  [a, b, c] = triangle
  vec3((c - b).cross(point - b), (a - c).cross(point - c), (b - a).cross(point - a))
    / (b - a).cross(c - a)
}

pub fn covers(triangle: Triangle, point: Point2) -> Bool {
  weights = weights_in(triangle, point)
  weights.x >= 0.0 and weights.y >= 0.0 and weights.z >= 0.0
}

// The line stops at its two ends.
pub fn distance_to_line(point: Point2, from: Point2, to: Point2) -> F64 {
  share = (point - from).dot(to - from) / max((to - from).length_squared(), 1e-9)
  (point - from.mix(to, share.clamp(0.0, 1.0))).length()
}
