// A printable pattern. One can only be made from a clean shed, and the page prints nothing else.
import ./cuts { Cuts, hold_together, pieces, seam_states }
import ./flat { Point2, Triangle }
import ./labels { Label, are_paired, label_cuts }
import ./mesh { Mesh, Seam, next }
import ./overlap { collisions, lie_apart }
import ./rug { shows_every_face, unroll }
import ./tabs { Tab, at_most_one_per_cut, have_room, place_tabs, usual_choices }

// Rounding is far less than this, and the gap that's left by a curved skin is far more.
const widest_crack = 1e-7

pub type Pattern {
  pub readonly cuts: Cuts,
  pub readonly triangles: List<Triangle>,
  pub readonly labels: List<Label>,
  pub readonly tabs: List<Tab>,
}
  claim lie_apart(@triangles)
  claim are_paired(@labels)
  claim have_room(@tabs, @triangles)

// Returns none unless the skin is in one piece, and lies flat with no face on another.
pub fn pattern_for(mesh: Mesh, cuts: Cuts) -> Pattern? {
  claim if result is some(pattern) { shows_every_face(mesh, pattern.triangles) }

  // The paper is joined wherever the skin is, so folding it and gluing the cuts gives the body.
  claim if result is some(pattern) {
    every number, seam in mesh.seams {
      cuts.has(number) or is_joined(mesh, pattern.triangles, seam)
    }
  }

  claim if result is some(pattern) { pattern.labels == label_cuts(mesh, cuts) }
  claim if result is some(pattern) {
    identical(pattern.cuts, cuts) and at_most_one_per_cut(mesh, cuts, pattern.tabs)
  }

  claim if result is not none {
    every face in 0..mesh.faces.size { hold_together(mesh, cuts, 0, face) }
  }

  leaders = pieces(mesh, cuts)
  if leaders.any(leader => leader != leaders[0]) { return none }
  if seam_states(mesh, cuts).has(:whole) { return none }
  triangles = unroll(mesh, cuts).triangles
  if has_crack(mesh, cuts, triangles) or not collisions(triangles).is_empty() { return none }
  tabs = place_tabs(mesh, cuts, triangles, usual_choices(mesh, cuts, triangles))
  Pattern { cuts, triangles, labels: label_cuts(mesh, cuts), tabs }
}

// How many seams there are to join. Each has a number on both its edges.
pub fn Pattern.seam_count(self) -> Size { @labels.size / 2 }

// The same pattern, with its tabs taken from these choices instead.
pub fn Pattern.with_tabs_from(self, mesh: Mesh, choices: [Tab]) -> Pattern {
  claim identical(result, Pattern { ..self, tabs: result.tabs })
  claim every tab in result.tabs {
    any choice in choices { identical(tab, choice) }
  }

  claim at_most_one_per_cut(mesh, @cuts, result.tabs)

  Pattern { ..self, tabs: place_tabs(mesh, @cuts, @triangles, choices) }
}

// Whether the faces on a seam's two sides put each of its ends in the same place.
spec fn is_joined(mesh: Mesh, triangles: [Triangle], seam: Seam) -> Bool {
  every corner in [seam.from, seam.to] {
    any here in 0..3 {
      any there in 0..3 {
        mesh.faces[seam.left.face].corners[here] == corner
          and mesh.faces[seam.right.face].corners[there] == corner
          and (triangles[seam.left.face][here] - triangles[seam.right.face][there]).length() <= 1e-7
      }
    }
  }
}

// Whether the two edges of some whole seam have been laid apart.
fn has_crack(mesh: Mesh, cuts: Cuts, triangles: [Triangle]) -> Bool {
  require triangles.size == mesh.faces.size
  claim result
    or every number, seam in mesh.seams { cuts.has(number) or is_joined(mesh, triangles, seam) }

  for number, Seam { left, right, .. } in mesh.seams {
    if cuts.has(number) { continue }
    (one, other) = (triangles[left.face], triangles[right.face])
    is_closed = coincide(one[left.side], other[next(right.side)])
      and coincide(one[next(left.side)], other[right.side])
    if not is_closed { return true }
  }

  false
}

fn coincide(a: Point2, b: Point2) -> Bool { (a - b).length() <= widest_crack }

// The printed numbers of the cuts that had no room for a tab.
pub fn Pattern.numbers_to_tape(self) -> List<Size> {
  claim lists_the_tabless(result, @labels, @tabs)

  glued = @labels.filter(label => @tabs.any(tab => tab.edge == label.edge))
  var numbers = List<Size>()
  for number in 1..=@seam_count() {
    if not glued.any(label => label.number == number) { numbers.push(number) }
  }

  numbers
}

// Whether the numbers are those of the seams that have a tab on neither edge, in rising order.
pub spec fn lists_the_tabless(numbers: [Size], labels: [Label], tabs: [Tab]) -> Bool {
  (every number: Size {
    numbers.has(number)
      == (1 <= number <= labels.size / 2 and every label in labels {
        every tab in tabs { label.number != number or label.edge != tab.edge }
      })
  }) and every i in 1..numbers.size { numbers[i - 1] < numbers[i] }
}
