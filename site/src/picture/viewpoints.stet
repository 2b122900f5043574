// Finds somewhere to look at a seam from.
import math { tau }
import vectors { vec2 }
import extra/space/shapes { Ray }
import ../rules/flat { Box2, Point2, box_around }
import ../rules/mesh { Mesh, Point3, Seam, normal_of }
import ./camera { Camera, Subject }
import ./scene { subject_of }
import ./skin { ring_radius }

const yaw_steps = 18
const pitches = [-1.3, -0.9, -0.45, 0.0, 0.36, 0.8, 1.3]
const clear_enough = 0.4

// The share of the picture, at each edge, that's left for a ring and for the buttons over it.
const margin = 0.1

// How near to a ring's middle a control may come, in pixels.
const ring_room = vec2(ring_radius + 5.0, ring_radius + 5.0)

// A canvas of this size that shows the subject, and the boxes of the controls that lie over it.
pub data Overlay { size: Point2, subject: Subject, controls: List<Box2> }

// If the camera has a clear view it stays put, or draws back to fit the seam in. Otherwise it
// turns, and prefers to stay near and level. No view is clear if a control covers the seam's ring.
pub fn viewpoint_for(
  mesh: Mesh,
  number: Size,
  current: Camera,
  overlay: Overlay? = none,
) -> Camera {
  seam = mesh.seams[number]
  drawn_back = Camera { ..current, zoom: min(current.zoom, 1.0) }
  if clarity(mesh, seam, current) >= clear_enough {
    if is_in_frame(mesh, seam, current) and is_uncovered(mesh, seam, current, overlay) {
      return current
    }

    if is_uncovered(mesh, seam, drawn_back, overlay) { return drawn_back }
  }

  var choices = List<Camera>()
  for step in -yaw_steps / 2..yaw_steps / 2 {
    yaw = current.yaw + tau * F64(step) / F64(yaw_steps)
    for pitch in pitches { choices.push(Camera { ..drawn_back, yaw, pitch }) }
  }

  choices.max_by(choice => {
    merit = min(clarity(mesh, seam, choice), 0.7)
      + 0.08 * choice.direction().dot(current.direction())
      - 0.15 * choice.pitch.abs()
    (is_uncovered(mesh, seam, choice, overlay), merit)
  }) else panic("there are cameras to choose from")
}

fn is_uncovered(mesh: Mesh, seam: Seam, camera: Camera, overlay: Overlay?) -> Bool {
  Overlay { size, subject, controls } = overlay else return true
  lens = camera.lens(subject, size)
  middle = lens.project(mesh.corners[seam.from]).mix(lens.project(mesh.corners[seam.to]), 0.5)
  ring = box_around([middle - ring_room, middle + ring_room])
  not controls.any(control => control.meets(ring))
}

// Whether the seam's middle is well within the square that a canvas of any shape has room for.
fn is_in_frame(mesh: Mesh, seam: Seam, camera: Camera) -> Bool {
  middle = mesh.corners[seam.from].mix(mesh.corners[seam.to], 0.5)
  at = camera.lens(subject_of(mesh), vec2(1.0, 1.0)).project(middle)
  margin < at.x < 1.0 - margin and margin < at.y < 1.0 - margin
}

// From 0, for a seam that's hidden or seen edge on, to 1 for one on a face that's seen square on.
fn clarity(mesh: Mesh, seam: Seam, camera: Camera) -> F64 {
  eye = camera.lens(subject_of(mesh), vec2(1.0, 1.0)).eye
  (from, to) = (mesh.corners[seam.from], mesh.corners[seam.to])
  if [0.3, 0.5, 0.7].any(share => is_hidden(mesh, seam, from.mix(to, share), eye)) { return 0.0 }

  toward_eye = (eye - from.mix(to, 0.5)).normalize_or_zero()
  left = normal_of(mesh.points_of(seam.left.face)).dot(toward_eye)
  right = normal_of(mesh.points_of(seam.right.face)).dot(toward_eye)

  // A face that's seen nearly edge on crowds its other seams against this one.
  if min(left.abs(), right.abs()) < 0.15 { return 0.1 * max(left, right) }
  max(left, right)
}

fn is_hidden(mesh: Mesh, seam: Seam, point: Point3, eye: Point3) -> Bool {
  ray = Ray(point, eye - point) else return false
  for face in 0..mesh.faces.size {
    if face == seam.left.face or face == seam.right.face { continue }
    [a, b, c] = mesh.points_of(face)
    if ray.intersect_triangle(a, b, c) is not none { return true }
  }

  false
}
