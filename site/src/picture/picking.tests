import vectors { vec2 }
import ../rules/flat { Triangle }
import ../rules/solids { horned }

fn facet(face: Size, screen: Triangle) -> Facet {
  Facet { face, layer: :outside, points: horned().points_of(face), screen }
}

test "the pointer means the nearest side that can be seen" {
  mesh = horned()
  under = facet(0, [vec2(0.0, 0.0), vec2(200.0, 0.0), vec2(0.0, 200.0)])
  over = facet(5, [vec2(-50.0, 50.0), vec2(50.0, 50.0), vec2(-50.0, 150.0)])
  expect seam_under(mesh, [under, over], vec2(100.0, 20.0)) == mesh.faces[0].seams[0]

  // The lower face's left side is nearer here, but it's hidden.
  expect seam_under(mesh, [under, over], vec2(1.0, 60.0)) == mesh.faces[5].seams[0]

  // A near miss still counts, whether it lands on another face or on nothing.
  expect seam_under(mesh, [under, over], vec2(30.0, 45.0)) == mesh.faces[5].seams[0]
  expect seam_under(mesh, [under, over], vec2(100.0, -8.0)) == mesh.faces[0].seams[0]
  expect seam_under(mesh, [under, over], vec2(100.0, -10.0)) is none
}
