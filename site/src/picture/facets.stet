// Faces as they appear on a canvas, and the order in which to paint them.
import ../rules/flat { Point2, Triangle, area_of, box_around, common_part, ends_of }
import ../rules/mesh { Mesh, Point3, normal_of }
import ./camera { Lens }

// The old skin has an outside and a lining, and the new skin shows where it has come off.
pub type Layer = outside | lining | fresh

pub data Facet {
  face: Size,
  layer: Layer,
  points: [Point3; 3],
  screen: Triangle,
  // This scales the widths of its seams and its pins.
  weight: F64 = 1.0,
}

// Returns none for a face that's behind the eye.
pub fn project(lens: Lens, face: Size, layer: Layer, points: [Point3; 3]) -> Facet? {
  if not points.all(point => lens.sees(point)) { return none }
  screen = [lens.project(points[0]), lens.project(points[1]), lens.project(points[2])]
  Facet { face, layer, points, screen }
}

// The screen's y runs down, so a face that's turned to the eye has a negative area there.
pub fn Facet.is_facing(self) -> Bool { area_of(@screen) < 0.0 }

// Where the facet's side of this seam is, if it has one.
pub fn ends_of_seam(mesh: Mesh, facet: Facet, seam: Size) -> (Point2, Point2)? {
  ends_of(facet.screen, try mesh.faces[facet.face].seams.find(seam))
}

fn Facet.outline(self) -> Triangle {
  [a, b, c] = @screen
  if @is_facing() { [a, c, b] } else { [a, b, c] }
}

fn Facet.depth_at(self, lens: Lens, pixel: Point2) -> F64 {
  normal = normal_of(@points)
  normal.dot(@points[0] - lens.eye) / normal.dot(lens.ray(pixel))
}

// Puts each facet after all that it hides. Sorting by depth alone would let a long wing show
// through the head, so this compares each pair at a pixel that they share.
pub fn back_to_front(lens: Lens, facets: [Facet]) -> List<Facet> {
  boxes = facets.map(facet => box_around(facet.screen))
  var hidden = List.filled(facets.size, List<Size>())
  for a in 0..facets.size {
    for b in 0..a {
      if not boxes[a].meets(boxes[b]) { continue }
      pixel = shared_pixel(facets[a], facets[b]) else continue
      if facets[a].depth_at(lens, pixel) < facets[b].depth_at(lens, pixel) {
        hidden[a].push(b)
      } else {
        hidden[b].push(a)
      }
    }
  }

  var is_taken = List.filled(facets.size, false), order = List<Size>()
  for index in 0..facets.size { add_after_hidden(index, hidden, edit is_taken, edit order) }
  order.map(index => facets[index])
}

pub fn shared_part(a: Facet, b: Facet) -> List<Point2> { common_part(a.outline(), b.outline()) }

fn shared_pixel(a: Facet, b: Facet) -> Point2? {
  shared = shared_part(a, b)
  if area_of(shared) < 0.5 { return none }
  (shared[0] + shared[shared.size / 3] + shared[shared.size * 2 / 3]) / 3.0
}

// If some facets hide each other in a circle, the circle is broken where it's entered.
fn add_after_hidden(
  index: Size,
  hidden: [List<Size>],
  edit is_taken: List<Bool>,
  edit order: List<Size>,
) {
  if is_taken[index] { return }
  is_taken[index] = true
  for other in hidden[index] { add_after_hidden(other, hidden, edit is_taken, edit order) }
  order.push(index)
}
