// The path that a face takes from the body to the floor. It keeps its shape all the way.
import vectors { vec3 }
import extra/space { Mat3, Quat }
import ../rules/flat { Point2, Triangle }
import ../rules/mesh { Point3, Side, middle_of, next, normal_of }

// How far a face swings open before it lets go, in radians.
const widest_swing = 1.5

fn on_floor(point: Point2, floor: F64) -> Point3 { vec3(point.x, floor, -point.y) }

pub fn laid_on_floor(triangle: Triangle, floor: F64) -> [Point3; 3] {
  [on_floor(triangle[0], floor), on_floor(triangle[1], floor), on_floor(triangle[2], floor)]
}

// Goes from 0 to 1 as its argument does, but starts and ends gently.
pub fn ease(share: F64) -> F64 {
  t = share.clamp(0.0, 1.0)
  t * t * (3.0 - 2.0 * t)
}

// The face first opens like a door on its hinge, and then drops away and turns over as it falls.
pub fn swing(start: [Point3; 3], hinge: Side, end: [Point3; 3], progress: F64) -> [Point3; 3] {
  opened = turned(start, start[hinge], start[next(hinge)], widest_swing * ease(progress / 0.45))
  fall = ((progress - 0.3) / 0.7).clamp(0.0, 1.0)
  (from, to) = (middle_of(opened), middle_of(end))
  across = from.mix(to, ease(fall))
  part_way(opened, end, ease(fall), vec3(across.x, from.mix(to, fall * fall).y, across.z))
}

// A triangle that's turned about the line through two points.
pub fn turned(points: [Point3; 3], from: Point3, to: Point3, angle: F64) -> [Point3; 3] {
  moved(points, from, Quat.from_axis_angle(to - from, angle) else Quat.identity(), from)
}

// The start, turned some of the way toward facing as the end does, and with its middle put here.
pub fn part_way(start: [Point3; 3], end: [Point3; 3], share: F64, middle: Point3) -> [Point3; 3] {
  turn = attitude(end).times(attitude(start).inverse())
  moved(start, middle_of(start), Quat.identity<F64>().slerp(turn, share), middle)
}

fn attitude(points: [Point3; 3]) -> Quat<F64> {
  (along, normal) = ((points[1] - points[0]).normalize_or_zero(), normal_of(points))
  Quat.from_mat3(Mat3 { x: along, y: normal.cross(along), z: normal }) else Quat.identity()
}

fn moved(points: [Point3; 3], pivot: Point3, turn: Quat<F64>, to: Point3) -> [Point3; 3] {
  [a, b, c] = points
  [to + turn.rotate(a - pivot), to + turn.rotate(b - pivot), to + turn.rotate(c - pivot)]
}
