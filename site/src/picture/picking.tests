import vectors { vec2 }
import ../rules/flat { Triangle }
import ../rules/solids { horned }
import ./highlight { lit_edges }
import ./pencils { Pencil, SeamLine }

fn facet(face: Size, screen: Triangle) -> Facet {
  Facet { face, layer: :outside, points: horned().points_of(face), screen }
}

test "the pointer means the nearest side that can be seen" {
  mesh = horned()
  under = facet(0, [vec2(0.0, 0.0), vec2(200.0, 0.0), vec2(0.0, 200.0)])
  over = facet(5, [vec2(-50.0, 50.0), vec2(50.0, 50.0), vec2(-50.0, 150.0)])
  expect seam_under(mesh, [under, over], vec2(100.0, 20.0)) == mesh.faces[0].seams[0]

  // The lower face's left side is nearer here, but it's hidden.
  expect seam_under(mesh, [under, over], vec2(1.0, 60.0)) == mesh.faces[5].seams[0]

  // A near miss still counts, whether it lands on another face or on nothing.
  expect seam_under(mesh, [under, over], vec2(30.0, 45.0)) == mesh.faces[5].seams[0]
  expect seam_under(mesh, [under, over], vec2(100.0, -8.0)) == mesh.faces[0].seams[0]
  expect seam_under(mesh, [under, over], vec2(100.0, -10.0)) is none
}

test "a highlight's line means its seam just where it shows, and the rest is as without it" {
  mesh = horned()
  under = facet(0, [vec2(0.0, 0.0), vec2(200.0, 0.0), vec2(0.0, 200.0)])
  over = facet(5, [vec2(-50.0, 50.0), vec2(50.0, 50.0), vec2(-50.0, 150.0)])
  seam = mesh.faces[0].seams[2]
  pencil = Pencil { color: "yellow", width: 10.0 }
  edges = lit_edges(mesh, seam, [under, over], (_, (from, to)) => SeamLine { from, to, pencil })
  lit = Highlight { seam, edges }
  for x in -20..20 {
    for y in 0..=99 {
      pixel = vec2(F64(x) + 0.5, F64(2 * y) + 0.25)
      shows = pixel.x.abs() < 5.0 and (pixel.y < 50.0 or pixel.x + pixel.y > 100.0)
      expect seam_under(mesh, [under, over], pixel, highlight: lit)
        == if shows { some(seam) } else { seam_under(mesh, [under, over], pixel) }
    }
  }
}
