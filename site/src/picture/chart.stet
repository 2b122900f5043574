// A printed sheet as the walkthrough shows it, fitted to a frame. Lengths are in pixels, with y
// down.
import math { tau }
import extra/space { direction }
import ../rules/flat { Point2, distance_to_line, ends_of }
import ../rules/joints { CutEdge }
import ../rules/mesh { Edge, Mesh }
import ./facets { Facet }
import ./pencils { SeamLine, joint_line }
import ./sheet { Sheet, paper }

// A printed number is far too small to read on a phone, so a lit edge gets a tag of one size.
pub const tag_radius = 13.0
const tag_margin = 6.0
const tag_distances = [28.0, 44.0, 60.0]
const tag_directions = 24

// A line runs from the tag to the middle of its edge.
pub data Tag { number: Size, at: Point2, points_to: Point2 }

// The paper's top left corner is at the origin, and a millimeter of it is `scale` pixels.
pub data Chart { size: Point2, origin: Point2, scale: F64, facets: List<Facet> }

pub fn Chart.new(mesh: Mesh, sheet: Sheet, size: Point2) -> Chart {
  scale = min(size.x / paper.x, size.y / paper.y)
  origin = (size - paper * scale) / 2.0
  facets = List.filled_by(sheet.faces.size, face => {
    [a, b, c] = sheet.faces[face]
    screen = [origin + a * scale, origin + b * scale, origin + c * scale]
    Facet { face, layer: :outside, points: mesh.points_of(face), screen }
  })

  Chart { size, origin, scale, facets }
}

pub fn Chart.ends_of(self, edge: Edge) -> (Point2, Point2) {
  ends_of(@facets[edge.face].screen, edge.side)
}

pub fn Chart.line_along(self, cut: CutEdge) -> SeamLine {
  joint_line(cut.joint, @ends_of(cut.edge))
}

fn Chart.middle_of(self, edge: Edge) -> Point2 {
  (from, to) = @ends_of(edge)
  from.mix(to, 0.5)
}

// Each tag stays in the frame, off the lit edges and off the other tag. Within that, it stands near
// its edge, on its face's side, and hides as few other cuts as it can.
pub fn Chart.tags_for(self, edges: [CutEdge]) -> List<Tag> {
  lit = edges.filter(cut => cut.joint == :lit)
  middles = edges.map(cut => @middle_of(cut.edge))
  var tags = List<Tag>()
  for cut in lit {
    ((from, to), middle) = (@ends_of(cut.edge), @middle_of(cut.edge))
    inward = (from - to).normalize_or_zero().perpendicular()
    at = places_round(middle).max_by(place => {
      hidden = middles.count(other => (other - place).length() < tag_radius + 2.0)
      strays = (place - middle - inward * tag_distances[0]).length() / tag_radius
      (min(@room_at(place, lit, tags), tag_margin), -F64(hidden) - strays)
    }) else panic("there are places to choose from")

    tags.push(Tag { number: cut.number, at, points_to: middle })
  }

  tags
}

fn places_round(middle: Point2) -> List<Point2> {
  tag_distances.flat_map(distance => {
    List.filled_by(
      tag_directions,
      i => middle + direction(tau * F64(i) / F64(tag_directions)) * distance,
    )
  })
}

// How far a tag that stood here would be from the frame, the lit edges and the other tags.
fn Chart.room_at(self, place: Point2, lit: [CutEdge], tags: [Tag]) -> F64 {
  to_frame = place.min(@size - place)
  var room = min(to_frame.x, to_frame.y)
  for cut in lit {
    (from, to) = @ends_of(cut.edge)
    room = min(room, distance_to_line(place, from, to))
  }

  for tag in tags { room = min(room, (tag.at - place).length() - tag_radius) }
  room - tag_radius
}
