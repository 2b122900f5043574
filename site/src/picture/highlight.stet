// How a picture singles out one seam. The painter and the pointer both go by this one description,
// so a click reaches that seam just where it shows.
import browser
import ../rules/flat { Point2, Triangle, covers }
import ../rules/mesh { Mesh }
import ./facets { Facet, ends_of_seam }
import ./pen { Pen, stroke_circle, stroke_seam }
import ./pencils { Pencil, SeamLine, lit_color, seam_color }

const ring_rim = Pencil { color: seam_color, width: 6.0 }
const ring_pencil = Pencil { color: lit_color, width: 3.0 }

// The radius runs to the middle of the ring's line.
pub data Ring { middle: Point2, radius: F64 }

// One of the seam's two edges. It's painted with its facet, so later facets may go over it.
pub data LitEdge { line: SeamLine, painted_over: List<Triangle> }

// The line on top and the rings are painted after all the facets.
pub data Highlight {
  seam: Size,
  edges: List<LitEdge>,
  on_top: SeamLine? = none,
  rings: List<Ring> = [],
}

// The seam's edges among some facets, which are in the order that they're painted.
pub fn lit_edges(
  mesh: Mesh,
  seam: Size,
  facets: [Facet],
  line_on: fn(Facet, (Point2, Point2)) -> SeamLine,
) -> List<LitEdge> {
  var edges = List<LitEdge>()
  for i, facet in facets {
    line = line_on(facet, ends_of_seam(mesh, facet, seam) else continue)
    edges.push(LitEdge { line, painted_over: facets[i + 1..].map(over => over.screen) })
  }

  edges
}

// All that's inside a ring counts as the ring.
pub fn Highlight.shows_at(self, pixel: Point2) -> Bool {
  @edges.any(edge => edge.shows_at(pixel))
    or (@on_top is some(line) and line.covers(pixel))
    or @rings.any(ring => (pixel - ring.middle).length() <= ring.radius + ring_rim.width / 2.0)
}

fn LitEdge.shows_at(self, pixel: Point2) -> Bool {
  @line.covers(pixel) and not @painted_over.any(triangle => covers(triangle, pixel))
}

// Call this once the facets, and so the edges, have been painted.
pub fn Highlight.paint_on_top(self, pen: Pen) {
  if @on_top is some(line) { stroke_seam(pen, line) }
  for ring in @rings {
    stroke_circle(pen, ring.middle, ring.radius, ring_rim)
    stroke_circle(pen, ring.middle, ring.radius, ring_pencil)
  }
}
