// A printable pattern. One can only be made from a clean shed, and the page prints nothing else.
import ./cuts { Cuts, hold_together, pieces, seam_states }
import ./flat { Triangle, is_true_shape }
import ./labels { Label, are_paired, label_cuts }
import ./mesh { Mesh }
import ./overlap { collisions, lie_apart }
import ./rug { unroll }
import ./tabs { Tab, place_tabs }

pub type Pattern {
  pub readonly triangles: List<Triangle>,
  pub readonly labels: List<Label>,
  pub readonly tabs: List<Tab>,
}
  claim lie_apart(@triangles)
  claim are_paired(@labels)

// Returns none unless the skin is in one piece, and lies flat with no face on another.
pub fn pattern_for(mesh: Mesh, cuts: Cuts) -> Pattern? {
  claim if result is some(pattern) {
    pattern.triangles.size == mesh.faces.size and every face, triangle in pattern.triangles {
      is_true_shape(triangle, mesh.points_of(face))
    }
  }

  claim if result is some(pattern) { pattern.labels == label_cuts(mesh, cuts) }
  claim if result is not none {
    every face in 0..mesh.faces.size { hold_together(mesh, cuts, 0, face) }
  }

  leaders = pieces(mesh, cuts)
  if leaders.any(leader => leader != leaders[0]) { return none }
  if seam_states(mesh, cuts).has(:whole) { return none }
  triangles = unroll(mesh, cuts).triangles
  if not collisions(triangles).is_empty() { return none }
  Pattern { triangles, labels: label_cuts(mesh, cuts), tabs: place_tabs(mesh, cuts, triangles) }
}

// How many cut seams had no room for a tab.
pub fn Pattern.tabless_count(self) -> Int { @labels.size / 2 - @tabs.size }
