// What a set of cuts does to a skin: which pieces it leaves, and which faces it frees.
import ./groups
import ./mesh { Mesh }

// The numbers of the seams that have been split.
pub type Cuts = Set<Size>

// Whether the faces could be sorted into these heaps without tearing a seam that's still whole.
pub spec fn is_parting(mesh: Mesh, cuts: Cuts, heaps: [Size]) -> Bool {
  heaps.size == mesh.faces.size and every number, seam in mesh.seams {
    cuts.has(number) or heaps[seam.left.face] == heaps[seam.right.face]
  }
}

// Whether there's no way to pull two faces apart.
pub spec fn hold_together(mesh: Mesh, cuts: Cuts, a: Size, b: Size) -> Bool {
  a < mesh.faces.size and b < mesh.faces.size and every heaps: List<Size> {
    if is_parting(mesh, cuts, heaps) { heaps[a] == heaps[b] }
  }
}

// Whether all the faces that held together before a change of cuts still do after it.
pub spec fn drops_nothing(mesh: Mesh, earlier: Cuts, later: Cuts) -> Bool {
  every a in 0..mesh.faces.size {
    every b in 0..mesh.faces.size {
      if hold_together(mesh, earlier, a, b) { hold_together(mesh, later, a, b) }
    }
  }
}

// For each face, the leading face of the piece that it's in.
pub fn pieces(mesh: Mesh, cuts: Cuts) -> List<Size> {
  claim is_parting(mesh, cuts, result)
  claim every face in 0..result.size { hold_together(mesh, cuts, face, result[face]) }

  var leaders = groups.alone(mesh.faces.size)
  for number, seam in mesh.seams {
    if not cuts.has(number) { groups.join(edit leaders, seam.left.face, seam.right.face) }
  }

  leaders
}

// Whether cutting this seam too would let the faces on its two sides come apart.
pub fn would_detach(mesh: Mesh, cuts: Cuts, number: Size) -> Bool {
  require number < mesh.seams.size

  spec parted = mesh.seams[number]
  claim result
    == not hold_together(mesh, with_cut(cuts, number), parted.left.face, parted.right.face)
  claim cuts.has(number) or result == not drops_nothing(mesh, cuts, with_cut(cuts, number))

  seam = mesh.seams[number]
  leaders = pieces(mesh, with_cut(cuts, number))
  leaders[seam.left.face] != leaders[seam.right.face]
}

pub fn with_cut(take cuts: Cuts, number: Size) -> Cuts {
  claim every other: Size {
    result.has(other) == (other == number or (old cuts).has(other))
  }

  cuts.add(number)
  cuts
}

pub fn numbers_in(cuts: Cuts) -> List<Size> {
  var numbers = List<Size>()
  for number in cuts { numbers.push(number) }
  numbers.sorted()
}

// For each face, whether it has come away from the largest piece.
pub fn loose_faces(mesh: Mesh, cuts: Cuts) -> List<Bool> {
  leaders = pieces(mesh, cuts)
  largest = groups.largest(leaders)
  leaders.map(leader => leader != largest)
}

// For each corner, the leading corner of the slit that reaches it. A slit is a run of cuts that
// touch, and a corner that no cut reaches is a slit by itself.
pub fn slits(mesh: Mesh, cuts: Cuts) -> List<Size> {
  var leaders = groups.alone(mesh.corners.size)
  for number, seam in mesh.seams {
    if cuts.has(number) { groups.join(edit leaders, seam.from, seam.to) }
  }

  leaders
}

// A seam is whole, cut, or a hinge: a whole seam that's all that holds its two sides together.
pub type SeamState = whole | hinge | cut

// A cut between two corners of one slit would close a loop, and what's inside a loop falls out.
// That finds every hinge at once, where `would_detach` takes as long to judge one seam.
pub fn seam_states(mesh: Mesh, cuts: Cuts) -> List<SeamState> {
  leaders = slits(mesh, cuts)
  List.filled_by(mesh.seams.size, number => {
    seam = mesh.seams[number]
    if cuts.has(number) {
      SeamState.cut
    } else if leaders[seam.from] == leaders[seam.to] {
      SeamState.hinge
    } else {
      SeamState.whole
    }
  })
}

// A face is free to lie flat once nothing but hinges holds it.
pub fn freed_faces(mesh: Mesh, states: [SeamState]) -> List<Bool> {
  mesh.faces.map(face => face.seams.all(number => states[number] != :whole))
}
