import ../dragons/clutch { Dragon }
import ../rules/rug { unroll }
import ./swing { laid_on_floor }

test "each dragon's rug starts flat on the floor, and folds up into that very dragon" {
  dragon = each(Dragon.all)
  mesh = dragon.body().mesh
  rug = unroll(mesh, Set.of(dragon.guide()))
  first = laid_on_floor(rug.triangles[0], -5.0)
  (open, closed) = (folded(mesh, rug.steps, first, 0.0), folded(mesh, rug.steps, first, 1.0))
  for face, triangle in rug.triangles {
    for k in 0..3 {
      expect (open[face][k] - laid_on_floor(triangle, -5.0)[k]).length() < 1e-6
      expect (closed[face][k] - mesh.points_of(face)[k]).length() < 1e-6
    }
  }
}
