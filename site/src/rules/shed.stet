// How far a shed has got: everything that follows from one set of cuts.
import random
import ./cuts { Cuts, SeamState, freed_faces, loose_faces, seam_states, slits }
import ./mesh { Mesh }
import ./overlap { Collision }
import ./pins { Pin, pins_of }
import ./rug { Rug }
import ./search { Attempt, Goal, completed, untangle }

// What stands between the skin and a clean rug, with the worst trouble first.
pub type Stage = torn | curved | tangled | clean

pub data Shed {
  seams: List<SeamState>,
  // These two have an item for each face.
  is_freed: List<Bool>,
  is_loose: List<Bool>,
  // This has an item for each corner.
  pins: List<Pin?>,
  slit_count: Size,
  rug: Rug,
  // Only the faces that are down on the floor can collide.
  collisions: List<Collision>,
}

// The guide is some clean way to cut this skin, if one is known.
pub fn Shed.new(mesh: Mesh, cuts: Cuts, guide: [Size] = []) -> Shed {
  seams = seam_states(mesh, cuts)
  is_freed = freed_faces(mesh, seams)
  arranged = arrange(mesh, cuts, is_freed, guide)
  Shed {
    seams,
    is_freed,
    is_loose: loose_faces(mesh, cuts),
    pins: pins_of(mesh, cuts),
    slit_count: Set.of(slits(mesh, cuts)).size,
    rug: arranged.rug,
    collisions: arranged.collisions,
  }
}

// Where a freed face ends up can depend on cuts that haven't been made yet. This guesses at those
// in a way that keeps the freed faces apart, so that the player is seldom blamed for the guess.
fn arrange(mesh: Mesh, cuts: Cuts, is_freed: [Bool], guide: [Size]) -> Attempt {
  var held = Set<Size>()
  for face, is_down in is_freed {
    if not is_down { held.add(face) }
  }

  var rng = random.new(1)
  untangle(
    mesh,
    completed(mesh, cuts, guide),
    Goal { fixed: cuts, ignored: held, tries: 60 },
    edit rng,
  )
}

pub fn Shed.stage(self) -> Stage {
  if @is_loose.has(true) { return :torn }
  if @is_freed.has(false) { return :curved }
  if @collisions.is_empty() { :clean } else { :tangled }
}

// Each useful cut joins two slits, and the skin lies flat when there's only one.
pub fn Shed.cuts_to_go(self) -> Int { @slit_count - 1 }
pub fn Shed.freed_count(self) -> Size { @is_freed.count(is_freed => is_freed) }
pub fn Shed.piece_count(self) -> Size { @rug.steps.count(step => step.hinge is none) }

pub fn Shed.is_colliding(self, face: Size) -> Bool {
  @collisions.any(pair => pair.first == face or pair.second == face)
}

// The faces that are still on the body, but through which the freed ones are joined to the rest.
pub fn Shed.linking_faces(self, mesh: Mesh) -> List<Size> {
  var is_needed = @is_freed
  for step in reverse @rug.steps {
    if is_needed[step.face] and step.holder(mesh) is some(holder) { is_needed[holder] = true }
  }

  @rug.steps.map(step => step.face).filter(face => is_needed[face] and not @is_freed[face])
}
