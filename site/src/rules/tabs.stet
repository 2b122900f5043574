// Glue tabs. Each cut seam gets one, on whichever of its two edges has the most room.
import ./cuts { Cuts }
import ./flat { Point2, Triangle, area_of, incircle }
import ./mesh { Edge, Mesh, next }
import ./overlap { Tile, overlap, share_no_floor }

const deepest = 0.45

// How much of the edge a tab may leave bare at its start and its end, to get out of a tight spot.
const trims = [(0.03, 0.03), (0.3, 0.03), (0.03, 0.3), (0.3, 0.3), (0.6, 0.03), (0.03, 0.6)]
const depth_shares = [1.0, 0.6, 0.3]

// The corners run counterclockwise, and the first and the last are on the edge.
pub data Tab { edge: Edge, corners: [Point2; 4] }

// Whether each tab grows out of its own edge, and lies on no face and no other tab.
pub spec fn have_room(tabs: [Tab], triangles: [Triangle]) -> Bool {
  (every tab in tabs {
    grows_outward(tab, triangles) and covers_no_other_face(tab, triangles)
  })
    and every later in 0..tabs.size {
      every earlier in 0..later { are_apart(tabs[later], tabs[earlier]) }
    }
}

// Its base is on the edge, but for rounding, and the rest is on the side away from the face.
spec fn grows_outward(tab: Tab, triangles: [Triangle]) -> Bool {
  face = triangles.get(tab.edge.face) else return false
  (from, to) = (face[tab.edge.side], face[next(tab.edge.side)])
  (every base in [tab.corners[0], tab.corners[3]] {
    (to - from).cross(base - from).abs() <= 1e-7 and (base - from).dot(to - base) > 0.0
  }) and every tip in [tab.corners[1], tab.corners[2]] { (to - from).cross(tip - from) < 0.0 }
}

spec fn covers_no_other_face(tab: Tab, triangles: [Triangle]) -> Bool {
  every face, triangle in triangles { face == tab.edge.face or is_clear_of(tab, Tile(triangle)) }
}

spec fn are_apart(one: Tab, other: Tab) -> Bool {
  [a, b, c, d] = other.corners
  is_clear_of(one, Tile([a, b, c])) and is_clear_of(one, Tile([a, c, d]))
}

spec fn is_clear_of(tab: Tab, tile: Tile) -> Bool {
  [a, b, c, d] = tab.corners
  share_no_floor(Tile([a, b, c]), tile) and share_no_floor(Tile([a, c, d]), tile)
}

// A seam is left without a tab if there's no room for even the smallest.
pub fn place_tabs(mesh: Mesh, cuts: Cuts, triangles: [Triangle]) -> List<Tab> {
  claim have_room(result, triangles)

  // Only cuts have tabs, and none has two.
  claim every tab in result { cuts.has(mesh.seam_at(tab.edge)) }
  claim every later in 0..result.size {
    every earlier in 0..later {
      mesh.seam_at(result[earlier].edge) != mesh.seam_at(result[later].edge)
    }
  }

  faces = triangles.map(triangle => Tile(triangle))
  var tabs = List<Tab>(), taken = List<[Tile; 2]>()
  for number, seam in mesh.seams {
    invariant have_room(tabs, triangles)
    invariant taken.size == tabs.size
      and every i, placed in tabs { placed.tiles() returns _ and taken[i] == placed.tiles() }
    invariant every placed in tabs { mesh.seam_at(placed.edge) < number }

    if not cuts.has(number) { continue }
    choices =
      choices_on(seam.left, seam.right, triangles) + choices_on(seam.right, seam.left, triangles)
    tab = choices
        .sorted_by(choice => -area_of(choice.corners))
        .first_where(
          choice => choice.stands_on(triangles[choice.edge.face]) and choice.fits(faces, taken)
        )
      else continue
    prove tab.edge == seam.left or tab.edge == seam.right
    prove grows_outward(tab, triangles)
    prove covers_no_other_face(tab, triangles)
    prove every placed in tabs { are_apart(tab, placed) }
    taken.push(tab.tiles())
    tabs.push(tab)
  }

  tabs
}

// A tab is glued under the partner's face. It tapers toward where the middle of that face will be,
// so it can't stick out past the face, or meet another tab under it.
fn choices_on(edge: Edge, partner: Edge, triangles: [Triangle]) -> List<Tab> {
  claim every choice in result { choice.edge == edge }

  (from, to) = (triangles[edge.face][edge.side], triangles[edge.face][next(edge.side)])
  (center, radius) = incircle(triangles[partner.face])
  reach = (center - triangles[partner.face][next(partner.side)]).length()
  ahead = (to - from).normalize_or_zero()
  tip = from + ahead * (reach * reach - radius * radius).sqrt() - ahead.perpendicular() * radius

  var choices = List<Tab>()
  for (start_trim, end_trim) in trims {
    (start, end) = (from.mix(to, start_trim), to.mix(from, end_trim))
    for share in depth_shares {
      depth = min(deepest / radius, 0.75) * share
      choices.push(Tab { edge, corners: [start, start.mix(tip, depth), end.mix(tip, depth), end] })
    }
  }

  choices
}

fn Tab.stands_on(self, face: Triangle) -> Bool {
  (from, to) = (face[@edge.side], face[next(@edge.side)])
  [a, b, c, d] = @corners
  is_between(a, from, to)
    and is_between(d, from, to)
    and is_to_right(b, from, to)
    and is_to_right(c, from, to)
}

fn is_between(point: Point2, from: Point2, to: Point2) -> Bool {
  (to - from).cross(point - from).abs() <= 1e-7 and (point - from).dot(to - point) > 0.0
}

fn is_to_right(point: Point2, from: Point2, to: Point2) -> Bool {
  (to - from).cross(point - from) < 0.0
}

// A tab's own face is skipped, since rounding may nudge it in.
fn Tab.fits(self, faces: [Tile], other_tabs: [[Tile; 2]]) -> Bool {
  claim if result {
    every face, tile in faces { face == @edge.face or is_clear_of(self, tile) }
  }

  claim if result {
    every other in other_tabs { is_clear_of(self, other[0]) and is_clear_of(self, other[1]) }
  }

  halves = @tiles()
  for face, tile in faces {
    if face != @edge.face and land_on(halves, tile) { return false }
  }

  not other_tabs.any(([near, far]) => land_on(halves, near) or land_on(halves, far))
}

fn land_on(halves: [Tile; 2], tile: Tile) -> Bool {
  overlap(halves[0], tile) or overlap(halves[1], tile)
}

fn Tab.tiles(self) -> [Tile; 2] {
  [a, b, c, d] = @corners
  [Tile([a, b, c]), Tile([a, c, d])]
}
