// How far a shed has got: everything that follows from one set of cuts.
import random
import ./cuts { Cuts, SeamState, freed_faces, loose_faces, seam_states, slits }
import ./mesh { Mesh }
import ./overlap { Collision, is_listed_or_apart }
import ./pins { Pin, pins_of }
import ./rug { Rug, shows_every_face }
import ./search { Attempt, Goal, completed, untangle }

// What stands between the skin and a clean rug, with the worst trouble first.
pub type Stage = torn | curved | tangled | clean

pub data Shed {
  seams: List<SeamState>,
  // These two have an item for each face.
  is_freed: List<Bool>,
  is_loose: List<Bool>,
  // This has an item for each corner.
  pins: List<Pin?>,
  slit_count: Size,
  rug: Rug,
  // Only the faces that are down on the floor can collide.
  collisions: List<Collision>,
}

// The guide is some clean way to cut this skin, if one is known.
pub fn Shed.new(mesh: Mesh, cuts: Cuts, guide: [Size] = []) -> Shed {
  // This rug is the one that's on the screen.
  claim shows_every_face(mesh, result.rug.triangles)

  // Two faces that are down on the floor never overlap unmarked.
  claim marks_overlaps(result.is_freed, result.rug, result.collisions)

  seams = seam_states(mesh, cuts)
  is_freed = freed_faces(mesh, seams)
  arranged = arrange(mesh, cuts, is_freed, guide)
  Shed {
    seams,
    is_freed,
    is_loose: loose_faces(mesh, cuts),
    pins: pins_of(mesh, cuts),
    slit_count: Set.of(slits(mesh, cuts)).size,
    rug: arranged.rug,
    collisions: arranged.collisions,
  }
}

spec fn marks_overlaps(is_freed: [Bool], rug: Rug, found: [Collision]) -> Bool {
  is_freed.size == rug.triangles.size and every second in 0..is_freed.size {
    every first in 0..second {
      if is_freed[first] and is_freed[second] {
        is_listed_or_apart(found, rug.triangles, first, second)
      }
    }
  }
}

// Where a freed face ends up can depend on cuts that haven't been made yet. This guesses at those
// in a way that keeps the freed faces apart, so that the player is seldom blamed for the guess.
fn arrange(mesh: Mesh, cuts: Cuts, is_freed: [Bool], guide: [Size]) -> Attempt {
  proved require is_freed.size == mesh.faces.size
  claim shows_every_face(mesh, result.rug.triangles)
  claim marks_overlaps(is_freed, result.rug, result.collisions)

  var held = Set<Size>()
  for face, is_down in is_freed {
    invariant every other in held { other < face and not is_freed[other] }

    if not is_down { held.add(face) }
  }

  var rng = random.new(1)
  untangle(
    mesh,
    completed(mesh, cuts, guide),
    Goal { fixed: cuts, ignored: held, tries: 60 },
    edit rng,
  )
}

pub fn Shed.stage(self) -> Stage {
  if @is_loose.has(true) { return :torn }
  if @is_freed.has(false) { return :curved }
  if @collisions.is_empty() { :clean } else { :tangled }
}

// Each useful cut joins two slits, and the skin lies flat when there's only one.
pub fn Shed.cuts_to_go(self) -> Int { @slit_count - 1 }
pub fn Shed.freed_count(self) -> Size { @is_freed.count(is_freed => is_freed) }
pub fn Shed.piece_count(self) -> Size { @rug.steps.count(step => step.hinge is none) }

pub fn Shed.is_colliding(self, face: Size) -> Bool {
  @collisions.any(pair => pair.first == face or pair.second == face)
}

// The faces that are still on the body, but through which the freed ones are joined to the rest.
pub fn Shed.linking_faces(self, mesh: Mesh) -> List<Size> {
  var is_needed = @is_freed
  for step in reverse @rug.steps {
    if is_needed[step.face] and step.holder(mesh) is some(holder) { is_needed[holder] = true }
  }

  @rug.steps.map(step => step.face).filter(face => is_needed[face] and not @is_freed[face])
}
