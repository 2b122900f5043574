import vectors { vec2 }
import ./flat { area_of, common_part }
import ./rug { unroll }
import ./solids { cuts_along, horned, seam_between }

const corner_piece = [vec2(0.0, 0.0), vec2(4.0, 0.0), vec2(0.0, 4.0)]

fn hits_corner_piece(other: Triangle) -> Bool { overlap(Tile(corner_piece), Tile(other)) }

test "sharing an edge or a corner isn't overlapping, but a sliver is" {
  expect not hits_corner_piece([vec2(4.0, 0.0), vec2(4.0, 4.0), vec2(0.0, 4.0)])
  expect not hits_corner_piece([vec2(4.0, 0.0), vec2(8.0, 0.0), vec2(4.0, 4.0)])
  expect hits_corner_piece([vec2(3.999, 0.0), vec2(4.0, 4.0), vec2(0.0, 4.0)])
}

test "a face overlaps one that's inside it, one just like it, and one that crosses it" {
  expect hits_corner_piece([vec2(1.0, 1.0), vec2(2.0, 1.0), vec2(1.0, 2.0)])
  expect hits_corner_piece(corner_piece)
  expect hits_corner_piece([vec2(1.0, -1.0), vec2(2.0, -1.0), vec2(1.0, 9.0)])
}

test "a mirrored face takes up the floor that it lies on" {
  [a, b, c] = corner_piece
  expect hits_corner_piece([a, c, b]) and overlap(Tile([a, c, b]), Tile([b, a, c]))
  expect not hits_corner_piece([b, c, vec2(4.0, 4.0)])
}

// With so few places for a corner, triangles often touch or line up.
type Peg = Int where 0 <= it <= 4
data Pegged { a: (Peg, Peg), b: (Peg, Peg), c: (Peg, Peg) }

fn counterclockwise(pegged: Pegged) -> Triangle {
  [a, b, c] =
    [pegged.a, pegged.b, pegged.c].map(((x, y)) => vec2(F64(x), F64(y))) else panic("three")
  if (b - a).cross(c - a) < 0.0 { [a, c, b] } else { [a, b, c] }
}

test "triangles overlap just when clipping one to the other leaves some area" (
  p: Pegged,
  q: Pegged,
) {
  (one, other) = (counterclockwise(p), counterclockwise(q))
  if area_of(one) == 0.0 or area_of(other) == 0.0 { return }
  expect overlap(Tile(one), Tile(other)) == (area_of(common_part(one, other)) > 1e-9)
}

test "a corner with more than a full turn of skin collides if only one cut reaches it" {
  mesh = horned()
  var cuts = cuts_along(mesh, [0, 6, 1, 5, 2, 3, 4])
  expect collisions(unroll(mesh, cuts).triangles).has(Collision { first: 7, second: 9 })

  _ = cuts.swap_remove(seam_between(mesh, 3, 4))
  cuts.add(seam_between(mesh, 0, 4))
  expect collisions(unroll(mesh, cuts).triangles).is_empty()
}
