import ./cuts { seam_states }
import ./solids { cuts_along, cuts_from, horned }

test "every face is laid once, scales up, whatever is cut" (picks: List<u8>) {
  mesh = horned()
  rug = unroll(mesh, cuts_from(mesh, picks))
  expect rug.steps.map(step => step.face).sorted() == List.filled_by(10, face => Size(face))
  for [a, b, c] in rug.triangles { expect (b - a).cross(c - a) > 0.0 }
}

test "the two edges of every hinge lie together" (picks: List<u8>) {
  mesh = horned()
  cuts = cuts_from(mesh, picks)
  rug = unroll(mesh, cuts)
  for number, state in seam_states(mesh, cuts) {
    if state != :hinge { continue }
    (left, right) = (mesh.seams[number].left, mesh.seams[number].right)
    (one, other) = (rug.triangles[left.face], rug.triangles[right.face])
    expect (one[left.side] - other[next(right.side)]).length() < 1e-9
    expect (one[next(left.side)] - other[right.side]).length() < 1e-9
  }
}

test "a dropped horn is laid clear of the skin, which stays where it was" {
  mesh = horned()
  rug = unroll(mesh, cuts_along(mesh, [0, 1, 2, 0]))
  expect rug.triangles[0] == unroll(mesh, Cuts()).triangles[0]
  (skin, horn) = (box_of(rug.steps[..7], rug.triangles), box_of(rug.steps[7..], rug.triangles))
  expect max(horn.low.x - skin.high.x, skin.low.y - horn.high.y).is_near(gap, 1e-9)
}
