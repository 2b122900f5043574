// Which seam the pointer means.
import ../rules/flat { Point2 }
import ../rules/mesh { Mesh, next }
import ./facets { Facet }
import ./marks { weights_in }

// How many pixels outside a face the pointer can be, and still mean one of its sides.
const reach = 9.0

// Anywhere on a face means its nearest side, which makes even a thin seam easy to hit with a
// finger. The facets are in the order that they were painted, and those under the top one are
// ignored.
pub fn seam_under(mesh: Mesh, facets: [Facet], pixel: Point2) -> Size? {
  var best: Size? = none, least = F64.infinity()
  for facet in reverse facets {
    is_under = covers(facet, pixel)
    for side in 0..3 {
      distance = distance_to_line(pixel, facet.screen[side], facet.screen[next(side)])
      if distance < least and (is_under or distance <= reach) {
        best = mesh.faces[facet.face].seams[side]
        least = distance
      }
    }

    if is_under { break }
  }

  best
}

fn covers(facet: Facet, pixel: Point2) -> Bool {
  weights = weights_in(facet.screen, pixel)
  weights.x >= 0.0 and weights.y >= 0.0 and weights.z >= 0.0
}

pub fn distance_to_line(pixel: Point2, from: Point2, to: Point2) -> F64 {
  share = (pixel - from).dot(to - from) / max((to - from).length_squared(), 1e-9)
  (pixel - from.mix(to, share.clamp(0.0, 1.0))).length()
}
