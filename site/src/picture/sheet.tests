import ../dragons/clutch { Dragon }
import ../dragons/sheds {
  clean_shed, cramped_thistle, number_on_guide, pattern_of, sprawling_thistle,
}
import ../helpers/landmarks { crown, horn_tip, skull }
import ../rules/cuts { Cuts }
import ../rules/flat { area_of }
import ../rules/mesh { middle_of, next, normal_of }
import ../rules/solids { seam_between }

// The folds that run along either edge of one of Pip's seams.
fn folds_on(from: Size, to: Size) -> List<LineKind> {
  mesh = Dragon.pip.body().mesh
  sheet = finished_sheet(:pip, Set.of(Dragon.pip.guide()))
  seam = mesh.seams[seam_between(mesh, from, to)]
  sheet.lines
    .filter(
      line => line.kind != :cut and [seam.left, seam.right].any(edge => lies_on(line, sheet, edge))
    )
    .map(line => line.kind)
}

fn lies_on(line: Line, sheet: Sheet, edge: Edge) -> Bool {
  (from, to) = (sheet.faces[edge.face][edge.side], sheet.faces[edge.face][next(edge.side)])
  middle = line.from.mix(line.to, 0.5)
  ((middle - from).length() + (to - middle).length()).is_near((to - from).length(), 1e-6)
}

test "the edge of a horn is folded away, and the dip between the horns is folded toward" {
  expect folds_on(crown, horn_tip) == [:ridge]
  expect folds_on(crown, skull) == [:valley]
}

// This tries both sizes.
fn finished_sheet(dragon: Dragon, cuts: Cuts) -> Sheet {
  Sheet(dragon.body().mesh, pattern_of(dragon, cuts), each(1, 2))
}

// One of several ways to finish each dragon, or the one that leaves a cut with no tab.
fn some_shed() -> (Dragon, Cuts) {
  dragon = each(Dragon.all)
  seed = each(0..6)
  (
    dragon,
    if dragon == :thistle and seed == 0 {
      Set.of(cramped_thistle)
    } else {
      clean_shed(dragon, seed)
    },
  )
}

test "however a dragon is cut, its faces and tabs are on the paper, and none is stretched or mirrored" {
  set_time_limit(120s)
  (dragon, cuts) = some_shed()
  (mesh, sheet) = (dragon.body().mesh, finished_sheet(dragon, cuts))
  xs = mesh.corners.map(corner => corner.x).sorted()
  scale = model_length(mesh, pattern_of(dragon, cuts)) / (xs[xs.size - 1] - xs[0])
  for face, drawn in sheet.faces {
    points = mesh.points_of(face)
    for k in 0..3 {
      length = (points[next(k)] - points[k]).length()
      expect (drawn[next(k)] - drawn[k]).length().is_near(length * scale, 1e-6)
    }

    // With y down, this is how corners that look counterclockwise come out.
    expect (drawn[1] - drawn[0]).cross(drawn[2] - drawn[0]) < 0.0
  }

  for point in sheet.faces.flat_map(face => face) + sheet.tabs.flat_map(tab => tab.corners) {
    expect 3.99 < point.x < 186.01 and 3.99 < point.y < 237.01
  }
}

test "each whole seam is a fold, the way that it bends on the dragon, and is never cut along" {
  set_time_limit(120s)
  (dragon, cuts) = some_shed()
  (mesh, sheet) = (dragon.body().mesh, finished_sheet(dragon, cuts))
  for number, seam in mesh.seams {
    if cuts.has(number) { continue }
    (one, other) = (mesh.points_of(seam.left.face), mesh.points_of(seam.right.face))
    spreading = (normal_of(other) - normal_of(one)).dot(middle_of(other) - middle_of(one))
    kinds = sheet.lines.filter(line => lies_on(line, sheet, seam.left)).map(line => line.kind)
    expect kinds == [if spreading > 0.0 { LineKind.ridge } else { LineKind.valley }]
  }
}

test "the scissors go round one closed outline, which holds just the faces and the tabs" {
  set_time_limit(120s)
  (dragon, cuts) = some_shed()
  sheet = finished_sheet(dragon, cuts)
  outline = sheet.lines.filter(line => line.kind == :cut)
  var at = outline[0].to, length = 1
  while (at - outline[0].from).length() > 1e-6 and length <= outline.size {
    [onward] =
      outline.filter(line => (line.from - at).length() < 1e-6) else panic("there's one way on")
    (at, length) = (onward.to, length + 1)
  }

  expect length == outline.size
  paper_area = sheet.faces.sum(face => area_of(face)) + sheet.tabs.sum(tab => area_of(tab.corners))
  expect outline.sum(line => line.from.cross(line.to) / 2.0).is_near(paper_area, 1e-6)
}

test "a tab that's deep enough stays as it is, and few of the others give way to tape" {
  set_time_limit(120s)
  (dragon, spread, most_in_all) = each(
    (Dragon.pip, 1, 0),
    (Dragon.pip, 2, 0),
    (Dragon.juniper, 1, 6),
    (Dragon.juniper, 2, 3),
    (Dragon.thistle, 1, 10),
    (Dragon.thistle, 2, 1),
  )
  var total = 0
  for seed in 0..6 {
    pattern = pattern_of(dragon, clean_shed(dragon, seed))
    (fit, sheet) = (best_fit(pattern), Sheet(dragon.body().mesh, pattern, spread))
    for tab in pattern.tabs {
      [a, b, _, d] = tab.corners
      depth = 2.0 * area_of([a, b, d]) / (d - a).length() * fit.scale * F64(spread)
      if depth > 2.011 { expect sheet.tabs.has(fit.place_tab(tab)) }
    }

    total += sheet.taped.size
  }

  expect total <= most_in_all
}

test "on four sheets, two of the three thin tabs of Thistle's guide find room, and the third is taped" {
  sheet = Sheet(Dragon.thistle.body().mesh, pattern_of(:thistle, Set.of(Dragon.thistle.guide())), 2)
  expect sheet.tabs.size == 52 and sheet.taped == [number_on_guide(:thistle, 69)]
}

test "on one sheet, the long seams of a Thistle that prints small still have tabs" {
  (mesh, cuts) = (Dragon.thistle.body().mesh, Set.of(sprawling_thistle))
  sheet = Sheet(mesh, pattern_of(:thistle, cuts), 1)
  var long_count = 0
  for number in cuts {
    seam = mesh.seams[number]
    if (mesh.corners[seam.to] - mesh.corners[seam.from]).length() < 4.0 { continue }
    expect sheet.tabs.any(tab => mesh.seam_at(tab.edge) == number)
    long_count += 1
  }

  expect long_count > 5
}
