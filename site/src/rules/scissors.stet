// The only way in which the player's cuts are made, so that none drops a piece unannounced.
import ./cuts { Cuts, drops_nothing, pieces, with_cut, would_detach }
import ./mesh { Mesh }

pub type Snip = split | mended | flagged

// Splits a whole seam or mends a cut one. If the cut would detach something, it's only flagged.
pub fn snip(mesh: Mesh, edit cuts: Cuts, number: Size) -> Snip {
  require number < mesh.seams.size

  claim (result == :mended) == (old cuts).has(number)
  claim (result == :flagged)
    == (not (old cuts).has(number) and would_detach(mesh, old cuts, number))
  claim cuts.has(number) == (result == :split)
  claim every other: Size { other == number or cuts.has(other) == (old cuts).has(other) }

  // Whatever is clicked, no part of the skin falls off.
  claim drops_nothing(mesh, old cuts, cuts)

  if cuts.has(number) {
    _ = cuts.swap_remove(number)
    return :mended
  }

  if would_detach(mesh, cuts, number) { return :flagged }
  cuts.add(number)
  :split
}

// The faces that would fall away if this seam were cut: those on whichever side of it has fewer.
pub fn faces_at_risk(mesh: Mesh, cuts: Cuts, number: Size) -> List<Size> {
  require number < mesh.seams.size

  // The page warns of a cut just when this isn't empty.
  claim result.is_empty() == not would_detach(mesh, cuts, number)

  seam = mesh.seams[number]
  leaders = pieces(mesh, with_cut(cuts, number))
  if leaders[seam.left.face] == leaders[seam.right.face] { return [] }

  left = members(leaders, leaders[seam.left.face])
  right = members(leaders, leaders[seam.right.face])

  // Of two equal pieces, the one with the first face counts as the skin.
  if (left.size, right[0]) < (right.size, left[0]) { left } else { right }
}

fn members(leaders: [Size], leader: Size) -> List<Size> {
  claim result.is_empty() == not leaders.has(leader)

  var faces = List<Size>()
  for face, its in leaders {
    if its == leader { faces.push(face) }
  }

  faces
}
