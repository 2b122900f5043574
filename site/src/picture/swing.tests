import ../rules/rug { unroll }
import ../rules/solids { clean_cuts, horned }

fn is_near(a: [Point3; 3], b: [Point3; 3]) -> Bool {
  every k in 0..3 { (a[k] - b[k]).length() < 1e-6 }
}

test "a face starts on the body, swings outward on its hinge, and ends on the floor" {
  mesh = horned()
  (face, hinge) = (each(0..10), each(0..3))
  start = mesh.points_of(face)
  end = laid_on_floor(unroll(mesh, clean_cuts()).triangles[face], -5.0)
  expect is_near(swing(start, hinge, end, 0.0), start)
    and is_near(swing(start, hinge, end, 1.0), end)

  ajar = swing(start, hinge, end, 0.2)
  expect (ajar[hinge] - start[hinge]).length() < 1e-6
  expect (middle_of(ajar) - middle_of(start)).dot(normal_of(start)) > 0.1
}
