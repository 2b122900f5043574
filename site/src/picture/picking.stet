// Which seam the pointer means.
import ../rules/flat { Point2, Triangle, covers, distance_to_line, ends_of }
import ../rules/mesh { Mesh }
import ./facets { Facet, ends_of_seam }

// How many pixels outside a face the pointer can be, and still mean one of its sides.
const reach = 9.0

// The pixels within so many of a line, but for those under the triangles that are painted over it.
pub data Band { from: Point2, to: Point2, radius: F64, painted_over: List<Triangle> = [] }

pub fn Band.shows_at(self, pixel: Point2) -> Bool {
  distance_to_line(pixel, @from, @to) <= @radius
    and not @painted_over.any(triangle => covers(triangle, pixel))
}

// The line of this width that each facet paints along a seam, before the later facets go over it.
pub fn bands_along(
  mesh: Mesh,
  seam: Size,
  facets: [Facet],
  width: F64,
  later: [Facet] = [],
) -> List<Band> {
  var bands = List<Band>()
  for i, facet in facets {
    (from, to) = ends_of_seam(mesh, facet, seam) else continue
    painted_over = facets[i + 1..].map(over => over.screen) + later.map(over => over.screen)
    bands.push(Band { from, to, radius: width / 2.0, painted_over })
  }

  bands
}

// A seam that a picture singles out, and where it does so: along its lit line, and in its rings.
pub data Highlight { seam: Size, bands: List<Band> }

// A highlight means its seam, whatever others lie there. Elsewhere, anywhere on a face means its
// nearest side, which makes even a thin seam easy to hit with a finger. The facets are in the order
// that they were painted, and those under the top one are ignored.
pub fn seam_under(
  mesh: Mesh,
  facets: [Facet],
  pixel: Point2,
  highlight: Highlight? = none,
) -> Size? {
  if highlight is some(lit) and lit.bands.any(band => band.shows_at(pixel)) { return lit.seam }

  var best: Size? = none, least = F64.infinity()
  for facet in reverse facets {
    is_under = covers(facet.screen, pixel)
    for side in 0..3 {
      (from, to) = ends_of(facet.screen, side)
      distance = distance_to_line(pixel, from, to)
      if distance < least and (is_under or distance <= reach) {
        best = mesh.faces[facet.face].seams[side]
        least = distance
      }
    }

    if is_under { break }
  }

  best
}
