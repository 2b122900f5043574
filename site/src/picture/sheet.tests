import ../dragons/clutch { Dragon }
import ../dragons/sheds { clean_shed, cramped_thistle }
import ../player { crown, horn_tip, skull }
import ../rules/cuts { Cuts }
import ../rules/flat { area_of }
import ../rules/mesh { middle_of, normal_of }
import ../rules/pattern { pattern_for }
import ../rules/solids { seam_between }

// The folds that run along either edge of one of Pip's seams.
fn folds_on(from: Size, to: Size) -> List<LineKind> {
  mesh = Dragon.pip.body().mesh
  sheet = finished_sheet(:pip, Set.of(Dragon.pip.guide()))
  seam = mesh.seams[seam_between(mesh, from, to)]
  sheet.lines
    .filter(
      line => line.kind != :cut and [seam.left, seam.right].any(edge => lies_on(line, sheet, edge))
    )
    .map(line => line.kind)
}

fn lies_on(line: Line, sheet: Sheet, edge: Edge) -> Bool {
  (from, to) = ends_of(sheet.faces[edge.face], edge)
  middle = line.from.mix(line.to, 0.5)
  ((middle - from).length() + (to - middle).length()).is_near((to - from).length(), 1e-6)
}

test "the edge of a horn is folded away, and the dip between the horns is folded toward" {
  expect folds_on(crown, horn_tip) == [:ridge]
  expect folds_on(crown, skull) == [:valley]
}

fn finished_sheet(dragon: Dragon, cuts: Cuts) -> Sheet {
  mesh = dragon.body().mesh
  Sheet(mesh, pattern_for(mesh, cuts) else panic("those cuts are clean"))
}

// One of several ways to finish each dragon, or the one that leaves a cut with no tab.
fn some_shed() -> (Dragon, Cuts) {
  dragon = each(Dragon.all)
  seed = each(0..6)
  (
    dragon,
    if dragon == :thistle and seed == 0 {
      Set.of(cramped_thistle)
    } else {
      clean_shed(dragon, seed)
    },
  )
}

test "however a dragon is cut, its faces and tabs are on the paper, and none is stretched or mirrored" {
  set_time_limit(120s)
  (dragon, cuts) = some_shed()
  (mesh, sheet) = (dragon.body().mesh, finished_sheet(dragon, cuts))
  xs = mesh.corners.map(corner => corner.x).sorted()
  scale = sheet.model_length / (xs[xs.size - 1] - xs[0])
  for face, drawn in sheet.faces {
    points = mesh.points_of(face)
    for k in 0..3 {
      length = (points[next(k)] - points[k]).length()
      expect (drawn[next(k)] - drawn[k]).length().is_near(length * scale, 1e-6)
    }

    // With y down, this is how corners that look counterclockwise come out.
    expect (drawn[1] - drawn[0]).cross(drawn[2] - drawn[0]) < 0.0
  }

  for point in sheet.faces.flat_map(face => face) + sheet.tabs.flat_map(tab => tab) {
    expect 3.99 < point.x < 186.01 and 3.99 < point.y < 237.01
  }
}

test "each whole seam is a fold, the way that it bends on the dragon, and is never cut along" {
  set_time_limit(120s)
  (dragon, cuts) = some_shed()
  (mesh, sheet) = (dragon.body().mesh, finished_sheet(dragon, cuts))
  for number, seam in mesh.seams {
    if cuts.has(number) { continue }
    (one, other) = (mesh.points_of(seam.left.face), mesh.points_of(seam.right.face))
    spreading = (normal_of(other) - normal_of(one)).dot(middle_of(other) - middle_of(one))
    kinds = sheet.lines.filter(line => lies_on(line, sheet, seam.left)).map(line => line.kind)
    expect kinds == [if spreading > 0.0 { LineKind.ridge } else { LineKind.valley }]
  }
}

test "the scissors go round one closed outline, which holds just the faces and the tabs" {
  set_time_limit(120s)
  (dragon, cuts) = some_shed()
  sheet = finished_sheet(dragon, cuts)
  outline = sheet.lines.filter(line => line.kind == :cut)
  var at = outline[0].to, length = 1
  while (at - outline[0].from).length() > 1e-6 and length <= outline.size {
    [onward] =
      outline.filter(line => (line.from - at).length() < 1e-6) else panic("there's one way on")
    (at, length) = (onward.to, length + 1)
  }

  expect length == outline.size
  paper_area = sheet.faces.sum(face => area_of(face)) + sheet.tabs.sum(tab => area_of(tab))
  expect outline.sum(line => line.from.cross(line.to) / 2.0).is_near(paper_area, 1e-6)
}
