// Glue tabs. Each cut seam gets one, on either of its two edges, if there's room.
import ./cuts { Cuts, numbers_in }
import ./flat { Point2, Triangle, area_of, ends_of, incircle }
import ./mesh { Edge, Mesh, Seam, next }
import ./overlap { Tile, overlap, share_no_floor }

const deepest = 0.45

// How much of the edge a tab may leave bare at its start and its end, to get out of a tight spot.
const trims = [(0.03, 0.03), (0.3, 0.03), (0.03, 0.3), (0.3, 0.3), (0.6, 0.03), (0.03, 0.6)]
const depth_shares = [1.0, 0.6, 0.3]

// A tab tapers toward a point. If it went more than this share of the way, it would be all tip.
const most_of_taper = 0.95

// The corners run counterclockwise, and the first and the last are on the edge.
pub data Tab { edge: Edge, corners: [Point2; 4] }

// Whether each tab grows out of its own edge, and lies on no face and no other tab.
pub spec fn have_room(tabs: [Tab], triangles: [Triangle]) -> Bool {
  (every tab in tabs {
    grows_outward(tab, triangles) and covers_no_other_face(tab, triangles)
  })
    and every later in 0..tabs.size {
      every earlier in 0..later { are_apart(tabs[later], tabs[earlier]) }
    }
}

// Its base is on the edge, but for rounding, and the rest is on the side away from the face.
spec fn grows_outward(tab: Tab, triangles: [Triangle]) -> Bool {
  face = triangles.get(tab.edge.face) else return false
  (from, to) = (face[tab.edge.side], face[next(tab.edge.side)])
  (every base in [tab.corners[0], tab.corners[3]] {
    (to - from).cross(base - from).abs() <= 1e-7 and (base - from).dot(to - base) > 0.0
  }) and every tip in [tab.corners[1], tab.corners[2]] { (to - from).cross(tip - from) < 0.0 }
}

spec fn covers_no_other_face(tab: Tab, triangles: [Triangle]) -> Bool {
  every face, triangle in triangles { face == tab.edge.face or is_clear_of(tab, Tile(triangle)) }
}

spec fn are_apart(one: Tab, other: Tab) -> Bool {
  [a, b, c, d] = other.corners
  is_clear_of(one, Tile([a, b, c])) and is_clear_of(one, Tile([a, c, d]))
}

spec fn is_clear_of(tab: Tab, tile: Tile) -> Bool {
  [a, b, c, d] = tab.corners
  share_no_floor(Tile([a, b, c]), tile) and share_no_floor(Tile([a, c, d]), tile)
}

// Each cut gets the first of its choices that has room, and is left without a tab if none has.
pub fn place_tabs(mesh: Mesh, cuts: Cuts, triangles: [Triangle], choices: [Tab]) -> List<Tab> {
  claim have_room(result, triangles)
  claim every tab in result {
    any choice in choices { identical(tab, choice) }
  }

  claim at_most_one_per_cut(mesh, cuts, result)

  faces = triangles.map(triangle => Tile(triangle))
  var tabs = List<Tab>(), taken = List<[Tile; 2]>()
  for tab in choices {
    invariant have_room(tabs, triangles)
    invariant taken.size == tabs.size
      and every i, placed in tabs { placed.tiles() returns _ and taken[i] == placed.tiles() }

    number = mesh.seam_at(tab.edge)
    if not cuts.has(number) or tabs.any(placed => mesh.seam_at(placed.edge) == number) { continue }
    if not (tab.stands_on(triangles[tab.edge.face]) and tab.fits(faces, taken)) { continue }
    prove grows_outward(tab, triangles)
    prove covers_no_other_face(tab, triangles)
    prove every placed in tabs { are_apart(tab, placed) }
    taken.push(tab.tiles())
    tabs.push(tab)
  }

  tabs
}

// Only cuts have tabs, and none has two.
pub spec fn at_most_one_per_cut(mesh: Mesh, cuts: Cuts, tabs: [Tab]) -> Bool {
  (every tab in tabs { cuts.has(mesh.seam_at(tab.edge)) }) and every later in 0..tabs.size {
    every earlier in 0..later {
      mesh.seam_at(tabs[earlier].edge) != mesh.seam_at(tabs[later].edge)
    }
  }
}

// Tabs that are in proportion to their faces, whatever the size of the paper.
pub fn usual_choices(mesh: Mesh, cuts: Cuts, triangles: [Triangle]) -> List<Tab> {
  choices_for(mesh, cuts, triangles, radius => {
    depth_shares.map(share => min(deepest / radius, 0.75) * share)
  })
}

// Tabs of just this depth, on the edges whose partners are large enough to hide one.
pub fn choices_of_depth(mesh: Mesh, cuts: Cuts, triangles: [Triangle], depth: F64) -> List<Tab> {
  choices_for(mesh, cuts, triangles, radius => {
    if depth <= most_of_taper * radius { [depth / radius] } else { [] }
  })
}

// The largest of each cut's choices come first.
fn choices_for(
  mesh: Mesh,
  cuts: Cuts,
  triangles: [Triangle],
  shares_of_taper: fn(F64) -> List<F64>,
) -> List<Tab> {
  numbers_in(cuts).flat_map(number => {
    Seam { left, right, .. } = mesh.seams[number]
    choices = choices_on(left, right, triangles, shares_of_taper)
      + choices_on(right, left, triangles, shares_of_taper)
    choices.sorted_by(choice => -area_of(choice.corners))
  })
}

// A tab is glued under the partner's face. It tapers toward where the middle of that face will be,
// so it can't stick out past the face, or meet another tab under it. `shares_of_taper` is told how
// far off that middle is, and says how much of the way the tabs go.
fn choices_on(
  edge: Edge,
  partner: Edge,
  triangles: [Triangle],
  shares_of_taper: fn(F64) -> List<F64>,
) -> List<Tab> {
  claim every choice in result { choice.edge == edge }

  (from, to) = ends_of(triangles[edge.face], edge.side)
  (center, radius) = incircle(triangles[partner.face])
  reach = (center - triangles[partner.face][next(partner.side)]).length()
  ahead = (to - from).normalize_or_zero()
  tip = from + ahead * (reach * reach - radius * radius).sqrt() - ahead.perpendicular() * radius

  var choices = List<Tab>()
  for (start_trim, end_trim) in trims {
    (start, end) = (from.mix(to, start_trim), to.mix(from, end_trim))
    for share in shares_of_taper(radius) {
      choices.push(Tab { edge, corners: [start, start.mix(tip, share), end.mix(tip, share), end] })
    }
  }

  choices
}

fn Tab.stands_on(self, face: Triangle) -> Bool {
  (from, to) = ends_of(face, @edge.side)
  [a, b, c, d] = @corners
  is_between(a, from, to)
    and is_between(d, from, to)
    and is_to_right(b, from, to)
    and is_to_right(c, from, to)
}

fn is_between(point: Point2, from: Point2, to: Point2) -> Bool {
  (to - from).cross(point - from).abs() <= 1e-7 and (point - from).dot(to - point) > 0.0
}

fn is_to_right(point: Point2, from: Point2, to: Point2) -> Bool {
  (to - from).cross(point - from) < 0.0
}

// A tab's own face is skipped, since rounding may nudge it in.
fn Tab.fits(self, faces: [Tile], other_tabs: [[Tile; 2]]) -> Bool {
  claim if result {
    every face, tile in faces { face == @edge.face or is_clear_of(self, tile) }
  }

  claim if result {
    every other in other_tabs { is_clear_of(self, other[0]) and is_clear_of(self, other[1]) }
  }

  halves = @tiles()
  for face, tile in faces {
    if face != @edge.face and land_on(halves, tile) { return false }
  }

  not other_tabs.any(([near, far]) => land_on(halves, near) or land_on(halves, far))
}

fn land_on(halves: [Tile; 2], tile: Tile) -> Bool {
  overlap(halves[0], tile) or overlap(halves[1], tile)
}

fn Tab.tiles(self) -> [Tile; 2] {
  [a, b, c, d] = @corners
  [Tile([a, b, c]), Tile([a, c, d])]
}
