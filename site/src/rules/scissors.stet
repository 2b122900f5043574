// The only way in which the player's cuts are made, so that none drops a piece unannounced.
import ./cuts { Cuts, drops_nothing, pieces, with_cut, would_detach }
import ./groups
import ./mesh { Mesh }

pub type Snip = split | mended | flagged

// Splits a whole seam or mends a cut one. If the cut would detach something, it's only flagged.
pub fn snip(mesh: Mesh, edit cuts: Cuts, number: Size) -> Snip {
  require number < mesh.seams.size

  claim (result == :mended) == (old cuts).has(number)
  claim (result == :flagged)
    == (not (old cuts).has(number) and would_detach(mesh, old cuts, number))
  claim cuts.has(number) == (result == :split)
  claim every other: Size { other == number or cuts.has(other) == (old cuts).has(other) }

  // Whatever is clicked, no part of the skin falls off.
  claim drops_nothing(mesh, old cuts, cuts)

  if cuts.has(number) {
    _ = cuts.swap_remove(number)
    return :mended
  }

  if would_detach(mesh, cuts, number) { return :flagged }
  cuts.add(number)
  :split
}

// Snips a seam, and leaves another, which may be the same one, as that leaves the first. If the two
// cuts would detach something, even if only together, neither is made.
pub fn snip_pair(mesh: Mesh, edit cuts: Cuts, number: Size, twin: Size) -> Snip {
  require number < mesh.seams.size and twin < mesh.seams.size

  spec both_cut = with_cut(with_cut(old cuts, number), twin)
  claim (result == :mended) == (old cuts).has(number)
  claim (result == :flagged)
    == (not (old cuts).has(number) and not drops_nothing(mesh, old cuts, both_cut))
  claim if result == :flagged {
    identical(cuts, old cuts)
  } else {
    cuts.has(number) == (result == :split) and cuts.has(twin) == cuts.has(number)
  }

  claim every other: Size {
    other == number or other == twin or cuts.has(other) == (old cuts).has(other)
  }

  claim drops_nothing(mesh, old cuts, cuts)

  var changed = copy cuts
  outcome = snip(mesh, edit changed, number)
  if outcome == :flagged { return :flagged }
  if changed.has(twin) != changed.has(number) {
    if snip(mesh, edit changed, twin) == :flagged { return :flagged }
  }

  cuts = changed
  outcome
}

// The faces that a change of cuts would drop: of each piece that it breaks, all but the largest
// part. Of two equal parts, the one with the first face stays.
pub fn faces_at_risk(mesh: Mesh, earlier: Cuts, later: Cuts) -> List<Size> {
  // The page warns of a move just when this isn't empty.
  claim result.is_empty() == drops_nothing(mesh, earlier, later)

  (before, after) = (pieces(mesh, earlier), pieces(mesh, later))
  faces = groups.alone(mesh.faces.size)
  staying = faces.map(leader => largest_part(before, leader, after))
  faces.filter(face => after[face] != staying[before[face]])
}

// The leader that most of a piece's faces have after a change.
fn largest_part(before: [Size], leader: Size, after: [Size]) -> Size? {
  claim if result is some(part) {
    any face in 0..before.size { before[face] == leader and after.get(face) == part }
  } else {
    not before.has(leader)
  }

  var parts = List<Size>()
  for face, its in before {
    if its == leader { parts.push(after[face]) }
  }

  groups.largest(parts)
}
