// Which seam the pointer means.
import ../rules/flat { Point2, covers, distance_to_line, ends_of }
import ../rules/mesh { Mesh }
import ./facets { Facet }
import ./highlight { Highlight }

// How many pixels outside a face the pointer can be, and still mean one of its sides.
const reach = 9.0

// A highlight means its seam, whatever others lie there. Elsewhere, anywhere on a face means its
// nearest side, which makes even a thin seam easy to hit with a finger. The facets are in the order
// that they were painted, and those under the top one are ignored.
pub fn seam_under(
  mesh: Mesh,
  facets: [Facet],
  pixel: Point2,
  highlight: Highlight? = none,
) -> Size? {
  if highlight is some(lit) and lit.shows_at(pixel) { return lit.seam }

  var best: Size? = none, least = F64.infinity()
  for facet in reverse facets {
    is_under = covers(facet.screen, pixel)
    for side in 0..3 {
      (from, to) = ends_of(facet.screen, side)
      distance = distance_to_line(pixel, from, to)
      if distance < least and (is_under or distance <= reach) {
        best = mesh.faces[facet.face].seams[side]
        least = distance
      }
    }

    if is_under { break }
  }

  best
}
