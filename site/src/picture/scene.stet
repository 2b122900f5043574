// What's in the cave, and how it's seen through a lens.
import vectors { vec3 }
import extra/space { Bounds }
import ../rules/flat { box_around }
import ../rules/mesh { Mesh, Point3 }
import ../rules/shed { Shed }
import ./camera { Lens, Subject }
import ./facets { Facet, Layer, back_to_front, project }
import ./falling { Falling }
import ./swing { ease, laid_on_floor, on_floor, swing }

const hover_height = 1.6

// The dragon stays still, so it lands by having the floor come up to it.
pub fn floor_height(mesh: Mesh, landing: F64) -> F64 {
  Bounds.from_points(mesh.corners).low.y - hover_height * (1.0 - ease(landing))
}

// The dragon, with a little of the floor under it.
pub fn subject_of(mesh: Mesh) -> Subject {
  center = Bounds.from_points(mesh.corners).center()
  radius = mesh.corners.map(corner => (corner - center).length()).max() else 1.0
  Subject { center: center - vec3(0.0, 1.7, 0.0), radius: radius + 1.6 }
}

// As the dragon lands, the camera draws back to take in the rug.
pub fn subject_in(mesh: Mesh, shed: Shed, landing: F64) -> Subject {
  near = subject_of(mesh)
  if landing == 0.0 { return near }

  box = box_around(shed.rug.triangles.flat_map(triangle => triangle))
  center = on_floor(box.middle(), floor_height(mesh, 1.0) + 2.0).mix(near.center, 0.3)
  radius = max(near.radius, box.size().length() * 0.36)
  share = ease(landing)
  Subject {
    center: near.center.mix(center, share),
    radius: near.radius + (radius - near.radius) * share,
  }
}

// The facets on the floor, and those above it, each in the order to paint them.
pub data Scene { floor: F64, lying: List<Facet>, raised: List<Facet> }

pub fn Scene.new(mesh: Mesh, shed: Shed, falling: Falling, lens: Lens) -> Scene {
  floor = floor_height(mesh, falling.landing)
  var lying = List<Facet>(), raised = List<Facet>()
  for step in shed.rug.steps {
    (face, progress) = (step.face, falling.progress(step.face))
    on_body = mesh.points_of(face)
    layer: Layer = if progress == 0.0 { :outside } else { :fresh }
    if project(lens, face, layer, on_body) is some(facet) and facet.is_facing() {
      raised.push(facet)
    }

    if progress == 0.0 { continue }

    at_rest = laid_on_floor(falling.triangle(mesh, face), floor)
    if progress < 1.0 {
      points = swing(on_body, step.hinge else 0, at_rest, progress)
      if two_sided(lens, face, points) is some(facet) { raised.push(facet) }
    } else if project(lens, face, :outside, at_rest) is some(facet) and facet.is_facing() {
      lying.push(facet)
    }
  }

  Scene { floor, lying, raised: back_to_front(lens, raised) }
}

// Old skin that's off the body can be seen from inside too.
fn two_sided(lens: Lens, face: Size, points: [Point3; 3]) -> Facet? {
  facet = try project(lens, face, :outside, points)
  if facet.is_facing() { facet } else { Facet { ..facet, layer: :lining } }
}
