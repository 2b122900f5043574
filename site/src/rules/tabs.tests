import ../dragons/clutch { Dragon }
import ../dragons/sheds { clean_shed, cramped_thistle, pattern_of }
import ../picture/sheet { Sheet }
import ./flat { common_part }
import ./pattern { Pattern }

// A pattern's faces and tabs: its own, and then as they're printed at each size, with y turned up.
fn faces_and_tabs(dragon: Dragon, cuts: Cuts) -> (List<Triangle>, List<Tab>) {
  pattern = pattern_of(dragon, cuts)
  spread: Int = each(none, some(1), some(2)) else return (pattern.triangles, pattern.tabs)
  sheet = Sheet(dragon.body().mesh, pattern, spread)
  var faces = copy sheet.faces, tabs = copy sheet.tabs
  for edit face in faces {
    for edit corner in face { corner.y = -corner.y }
  }

  for edit tab in tabs {
    for edit corner in tab.corners { corner.y = -corner.y }
  }

  (faces, tabs)
}

fn halves_of(corners: [Point2; 4]) -> [Triangle; 2] {
  [a, b, c, d] = corners
  [[a, b, c], [a, c, d]]
}

fn share_area(one: Triangle, other: Triangle) -> Bool { area_of(common_part(one, other)) > 1e-7 }

fn tabless_seams(mesh: Mesh, cuts: Cuts, pattern: Pattern) -> List<Size> {
  numbers_in(cuts).filter(number => not pattern.tabs.any(tab => mesh.seam_at(tab.edge) == number))
}

test "on a dragon, tabs are wide enough to glue, and cover no face and no other tab" {
  set_time_limit(120s)
  dragon = each(Dragon.all)
  (faces, tabs) = faces_and_tabs(dragon, clean_shed(dragon, each(0..8)))
  var shapes = faces
  for tab in tabs {
    expect area_of(tab.corners) > 0.01
    for half in halves_of(tab.corners) {
      expect area_of(half) > 0.0 and not shapes.any(shape => share_area(half, shape))
      shapes.push(half)
    }
  }
}

// Where a tab comes to lie on its partner's face, once its seam is glued.
fn glued(mesh: Mesh, triangles: [Triangle], tab: Tab) -> [Point2; 4] {
  partner = mesh.across(tab.edge)
  (own, other) = (triangles[tab.edge.face], triangles[partner.face])
  (from, landing) = (own[tab.edge.side], other[next(partner.side)])
  ahead = (own[next(tab.edge.side)] - from).normalize_or_zero()
  onward = (other[partner.side] - landing).normalize_or_zero()
  var corners = tab.corners
  for edit corner in corners {
    corner = landing
      + onward * ahead.dot(corner - from)
      + onward.perpendicular() * ahead.cross(corner - from)
  }

  corners
}

test "a glued tab is hidden under its partner's face, and meets no other tab there" {
  set_time_limit(120s)
  dragon = each(Dragon.all)
  mesh = dragon.body().mesh
  (faces, tabs) = faces_and_tabs(dragon, clean_shed(dragon, each(0..8)))
  var hidden = List<Triangle>()
  for tab in tabs {
    face = faces[mesh.across(tab.edge).face]
    for half in halves_of(glued(mesh, faces, tab)) {
      expect area_of(common_part(half, face)).is_near(area_of(half), 1e-7)
      expect not hidden.any(other => share_area(half, other))
      hidden.push(half)
    }
  }
}

test "nearly every cut gets a tab, and those that don't are counted" {
  set_time_limit(120s)
  (dragon, most_in_all) = each((Dragon.pip, 0), (Dragon.juniper, 0), (Dragon.thistle, 1))
  mesh = dragon.body().mesh
  var total = 0
  for seed in 0..12 {
    cuts = clean_shed(dragon, seed)
    pattern = pattern_of(dragon, cuts)
    expect pattern.numbers_to_tape().size == tabless_seams(mesh, cuts, pattern).size
    total += pattern.numbers_to_tape().size
  }

  expect total <= most_in_all
}

test "a cut goes without a tab when even the smallest would land on something" {
  (mesh, cuts) = (Dragon.thistle.body().mesh, Set.of(cramped_thistle))
  pattern = pattern_of(:thistle, cuts)
  [number] = tabless_seams(mesh, cuts, pattern) else panic("just one cut has no tab")
  expect pattern.numbers_to_tape() == [13]

  shapes = pattern.triangles + pattern.tabs.flat_map(tab => halves_of(tab.corners))
  for edge in [mesh.seams[number].left, mesh.seams[number].right] {
    choices = usual_choices(mesh, cuts, pattern.triangles).filter(choice => choice.edge == edge)
    expect choices.size == 18
    for choice in choices {
      expect halves_of(choice.corners).any(half => shapes.any(shape => share_area(half, shape)))
    }
  }
}
