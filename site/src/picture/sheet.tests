import ../dragons/clutch { Dragon }
import ../player { crown, horn_tip, skull }
import ../rules/pattern { pattern_for }
import ../rules/solids { seam_between }

// The folds that run along either edge of one of Pip's seams.
fn folds_on(from: Size, to: Size) -> List<LineKind> {
  mesh = Dragon.pip.body().mesh
  sheet =
    Sheet(mesh, pattern_for(mesh, Set.of(Dragon.pip.guide())) else panic("the guide is clean"))
  seam = mesh.seams[seam_between(mesh, from, to)]
  sheet.lines
    .filter(
      line => line.kind != :cut and [seam.left, seam.right].any(edge => lies_on(line, sheet, edge))
    )
    .map(line => line.kind)
}

fn lies_on(line: Line, sheet: Sheet, edge: Edge) -> Bool {
  (from, to) = ends_of(sheet.faces[edge.face], edge)
  middle = line.from.mix(line.to, 0.5)
  ((middle - from).length() + (to - middle).length()).is_near((to - from).length(), 1e-6)
}

test "the edge of a horn is folded away, and the dip between the horns is folded toward" {
  expect folds_on(crown, horn_tip) == [:ridge]
  expect folds_on(crown, skull) == [:valley]
}
