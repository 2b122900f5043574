// Glue tabs. Each cut seam gets one, on whichever of its two edges has the most room.
import ./cuts { Cuts }
import ./flat { Point2, Triangle, area_of, incircle }
import ./mesh { Edge, Mesh, next }
import ./overlap { Tile, overlap }

const deepest = 0.45

// How much of the edge a tab may leave bare at its start and its end, to get out of a tight spot.
const trims = [(0.03, 0.03), (0.3, 0.03), (0.03, 0.3), (0.3, 0.3), (0.6, 0.03), (0.03, 0.6)]
const depth_shares = [1.0, 0.6, 0.3]

// The corners run counterclockwise, and the first and the last are on the edge.
pub data Tab { edge: Edge, corners: [Point2; 4] }

// A seam is left without a tab if there's no room for even the smallest.
pub fn place_tabs(mesh: Mesh, cuts: Cuts, triangles: [Triangle]) -> List<Tab> {
  var taken = triangles.map(triangle => Tile(triangle))
  var tabs = List<Tab>()
  for number, seam in mesh.seams {
    if not cuts.has(number) { continue }
    choices =
      choices_on(seam.left, seam.right, triangles) + choices_on(seam.right, seam.left, triangles)
    tab = choices
        .sorted_by(choice => -area_of(choice.corners))
        .first_where(choice => choice.fits(taken))
      else continue
    taken.extend(tab.tiles())
    tabs.push(tab)
  }

  tabs
}

// A tab is glued under the partner's face. It tapers toward where the middle of that face will be,
// so it can't stick out past the face, or meet another tab under it.
fn choices_on(edge: Edge, partner: Edge, triangles: [Triangle]) -> List<Tab> {
  (from, to) = (triangles[edge.face][edge.side], triangles[edge.face][next(edge.side)])
  (center, radius) = incircle(triangles[partner.face])
  reach = (center - triangles[partner.face][next(partner.side)]).length()
  ahead = (to - from).normalize_or_zero()
  tip = from + ahead * (reach * reach - radius * radius).sqrt() - ahead.perpendicular() * radius

  var choices = List<Tab>()
  for (start_trim, end_trim) in trims {
    (start, end) = (from.mix(to, start_trim), to.mix(from, end_trim))
    for share in depth_shares {
      depth = min(deepest / radius, 0.75) * share
      choices.push(Tab { edge, corners: [start, start.mix(tip, depth), end.mix(tip, depth), end] })
    }
  }

  choices
}

// The faces come first among what's taken. A tab's own is skipped, since rounding may nudge it in.
fn Tab.fits(self, taken: [Tile]) -> Bool {
  [near, far] = @tiles()
  for index, tile in taken {
    if index != @edge.face and (overlap(near, tile) or overlap(far, tile)) { return false }
  }

  true
}

fn Tab.tiles(self) -> [Tile; 2] {
  [a, b, c, d] = @corners
  [Tile([a, b, c]), Tile([a, c, d])]
}
