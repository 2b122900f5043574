import ./solids { horned, seam_between, wedge }

test "each edge meets one that runs the other way" {
  mesh = each(wedge(), horned())
  expect mesh.seams.size * 2 == mesh.faces.size * 3
  for face, its in mesh.faces {
    for side in 0..3 {
      other = mesh.across(Edge { face, side })
      expect mesh.faces[other.face].corners[other.side] == its.corners[next(side)]
      expect mesh.faces[other.face].corners[next(other.side)] == its.corners[side]
    }
  }
}

test "a hole, or a face that's inside out, is refused" {
  corners = wedge().corners
  expect Mesh(corners, [[0, 2, 1], [0, 1, 3], [0, 3, 2]]) fails NotClosed { from: 2, to: 1 }
  expect Mesh(corners, [[0, 2, 1], [0, 1, 3], [0, 3, 2], [1, 3, 2]]) fails NotClosed { .. }
}

test "a horn's sides meet in ridges, and it meets the back in a valley" {
  mesh = horned()
  expect mesh.is_ridge(seam_between(mesh, 6, 0)) and mesh.is_ridge(seam_between(mesh, 5, 3))
  expect not mesh.is_ridge(seam_between(mesh, 0, 1))
}
