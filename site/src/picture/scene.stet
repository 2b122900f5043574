// What's in the cave, and how it's seen through a lens.
import vectors { vec3 }
import extra/space { Bounds }
import ../rules/flat { Triangle, box_around }
import ../rules/mesh { Mesh, Point3 }
import ../rules/shed { Shed }
import ./camera { Lens, Subject }
import ./facets { Facet, Layer, back_to_front, project }
import ./falling { Falling }
import ./folding { folded }
import ../rules/rug { Step }
import ./swing { ease, laid_on_floor, swing }

const hover_height = 1.6
const fold_when_gone = 0.16

// Lines are this much thinner on the floor.
const floor_weight = 0.6

// The dragon stays still, so it lands by having the floor come up to it.
pub fn floor_height(mesh: Mesh, landing: F64) -> F64 {
  Bounds.from_points(mesh.corners).low.y - hover_height * (1.0 - ease(landing))
}

// The dragon, with a little of the floor under it.
pub fn subject_of(mesh: Mesh) -> Subject {
  center = Bounds.from_points(mesh.corners).center()
  radius = mesh.corners.map(corner => (corner - center).length()).max() else 1.0
  Subject { center: center - vec3(0.0, 1.7, 0.0), radius: radius + 1.6 }
}

// As the dragon lands, the camera draws back to take in the rug, and it returns as that's folded.
pub fn subject_in(mesh: Mesh, shed: Shed, landing: F64, fold: F64) -> Subject {
  near = subject_of(mesh)
  share = ease(landing) * (1.0 - ease(fold * 2.0 - 1.0))
  rug_size = box_around(shed.rug.triangles.flat_map(triangle => triangle)).size()
  radius = max(near.radius, rug_size.length() * 0.42)

  // A rug that's half folded stands taller than the dragon.
  height = floor_height(mesh, 1.0) + 1.5 + 0.5 * radius * ease(fold * 5.0)
  Subject {
    center: near.center.mix(vec3(0.0, height, 0.0), share),
    radius: near.radius + (radius - near.radius) * share,
  }
}

// The facets on the floor, and those above it, each in the order to paint them.
pub data Scene {
  floor: F64,
  lying: List<Facet> = [],
  raised: List<Facet> = [],
  // Every face that's above the floor, whichever way it's turned.
  casting_shadows: List<[Point3; 3]> = [],
}

// The fold goes from 0 to 1 as a clean rug is folded up into a model.
pub fn Scene.new(mesh: Mesh, shed: Shed, falling: Falling, lens: Lens, fold: F64 = 0.0) -> Scene {
  var scene = Scene { floor: floor_height(mesh, falling.landing) }
  at_rest = centered_on_floor(falling.triangles(mesh), scene.floor)
  if fold > 0.0 and shed.stage() == :clean {
    scene.add_folding(mesh, folded(mesh, shed.rug.steps, at_rest[0], fold), lens, fold)
  } else {
    for step in shed.rug.steps {
      scene.add_shedding(mesh, step, at_rest[step.face], falling.progress(step.face), lens)
    }
  }

  scene.raised = back_to_front(lens, scene.raised)
  weight = line_weight(lens)
  for edit facet in scene.lying { facet.weight = weight * floor_weight }
  for edit facet in scene.raised { facet.weight = weight }
  scene
}

fn line_weight(lens: Lens) -> F64 {
  (lens.focal / lens.depth(vec3(0.0, 0.0, 0.0)) / 42.0).clamp(0.55, 1.0)
}

// A face that's in mid fall isn't clickable, or it would steal a click that's meant for the body.
pub fn Scene.clickable(self, falling: Falling) -> List<Facet> {
  @lying
    + @raised.filter(facet => facet.layer == :fresh or not 0.0 < falling.progress(facet.face) < 1.0)
}

// The rug is kept under the dragon, so that as much of it as possible is in the picture.
fn centered_on_floor(triangles: [Triangle], floor: F64) -> List<[Point3; 3]> {
  middle = box_around(triangles.flat_map(triangle => triangle)).middle()
  triangles.map(([a, b, c]) => laid_on_floor([a - middle, b - middle, c - middle], floor))
}

fn Scene.add_shedding(
  edit self,
  mesh: Mesh,
  step: Step,
  at_rest: [Point3; 3],
  progress: F64,
  lens: Lens,
) {
  on_body = mesh.points_of(step.face)
  @add_body(step.face, if progress == 0.0 { :outside } else { :fresh }, on_body, lens)
  if progress == 1.0 {
    if project(lens, step.face, :outside, at_rest) is some(facet) and facet.is_facing() {
      @lying.push(facet)
    }
  } else if progress > 0.0 {
    @add_flake(step.face, swing(on_body, step.hinge else 0, at_rest, progress), lens)
  }
}

// The dragon flies up out of the way, and leaves its skin to fold up in its place.
fn Scene.add_folding(edit self, mesh: Mesh, faces: [[Point3; 3]], lens: Lens, fold: F64) {
  flown = fold / fold_when_gone
  rise = vec3(0.0, flown * flown * 40.0, 0.0)
  for face, points in faces {
    @add_flake(face, points, lens)
    [a, b, c] = mesh.points_of(face)
    if flown < 1.0 {
      @add_body(face, :fresh, [a + rise, b + rise, c + rise], lens)
    }
  }
}

fn Scene.add_body(edit self, face: Size, layer: Layer, points: [Point3; 3], lens: Lens) {
  @casting_shadows.push(points)
  if project(lens, face, layer, points) is some(facet) and facet.is_facing() { @raised.push(facet) }
}

// Old skin that's off the body can be seen from inside too.
fn Scene.add_flake(edit self, face: Size, points: [Point3; 3], lens: Lens) {
  @casting_shadows.push(points)
  facet = project(lens, face, :outside, points) else return
  @raised.push(if facet.is_facing() { facet } else { Facet { ..facet, layer: :lining } })
}
