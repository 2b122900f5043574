// Finds the faces that land on each other. Corners are first rounded to a very fine grid, so that
// the arithmetic is exact, and faces that only share an edge or a corner never count.
import ./flat { Point2, Triangle }

// At the size that a dragon is printed, a step of the grid is about a thousandth of a millimeter.
const steps_per_unit = 10_000.0

type Coordinate = Int where -20_000_000 <= it <= 20_000_000
pub data Spot { x: Coordinate, y: Coordinate }

// A triangle on the grid. Its corners never run clockwise, or it would cover no spot, and so be
// apart from everything.
pub type Tile { a: Spot, b: Spot, c: Spot }
  claim leftness(@a, @b, @c) >= 0

pub fn Tile.new(triangle: Triangle) -> Tile {
  claim is_nearest(result.a, triangle[0])
  claim (is_nearest(result.b, triangle[1]) and is_nearest(result.c, triangle[2]))
    or (is_nearest(result.b, triangle[2]) and is_nearest(result.c, triangle[1]))

  (a, b, c) = (snap(triangle[0]), snap(triangle[1]), snap(triangle[2]))
  if leftness(a, b, c) >= 0 { Tile { a, b, c } } else { Tile { a, b: c, c: b } }
}

spec fn is_nearest(spot: Spot, point: Point2) -> Bool {
  opaque

  (F64(spot.x) - point.x * 10_000.0).abs() <= 0.501
    and (F64(spot.y) - point.y * 10_000.0).abs() <= 0.501
}

fn snap(point: Point2) -> Spot {
  claim is_nearest(result, point)

  Spot { x: to_steps(point.x), y: to_steps(point.y) }
}

fn to_steps(length: F64) -> Coordinate {
  (length * steps_per_unit).round().to_int() else panic("a corner on the floor is a finite number")
}

// This is positive if the spot is to the left of the line, and zero if it's on it.
fn leftness(from: Spot, to: Spot, spot: Spot) -> Int {
  // The other claims here rest on this function, so it's held to the shoelace formula.
  claim result
    == (from.x * to.y - to.x * from.y)
      + (to.x * spot.y - spot.x * to.y)
      + (spot.x * from.y - from.x * spot.y)

  (to.x - from.x) * (spot.y - from.y) - (to.y - from.y) * (spot.x - from.x)
}

pub spec fn covers(tile: Tile, spot: Spot) -> Bool {
  leftness(tile.a, tile.b, spot) > 0
    and leftness(tile.b, tile.c, spot) > 0
    and leftness(tile.c, tile.a, spot) > 0
}

pub spec fn share_no_floor(one: Tile, other: Tile) -> Bool {
  every spot: Spot { not (covers(one, spot) and covers(other, spot)) }
}

// Two triangles are apart just when a side of one has all of the other beyond it.
pub fn overlap(one: Tile, other: Tile) -> Bool {
  claim result or share_no_floor(one, other)

  not (has_clear_side(one, other) or has_clear_side(other, one))
}

fn has_clear_side(tile: Tile, other: Tile) -> Bool {
  is_beyond(tile.a, tile.b, other)
    or is_beyond(tile.b, tile.c, other)
    or is_beyond(tile.c, tile.a, other)
}

fn is_beyond(from: Spot, to: Spot, tile: Tile) -> Bool {
  claim if result {
    every spot: Spot {
      if covers(tile, spot) { leftness(from, to, spot) <= 0 }
    }
  }

  is_clear = leftness(from, to, tile.a) <= 0
    and leftness(from, to, tile.b) <= 0
    and leftness(from, to, tile.c) <= 0
  prove every spot: Spot {
    if is_clear and covers(tile, spot) { leftness(from, to, spot) <= 0 }
  } by {
    follows_corners(from, to, tile, spot)
  }

  is_clear
}

// A spot in a triangle is a weighted mean of its corners, so it can't cross a line that they don't.
proof fn follows_corners(from: Spot, to: Spot, tile: Tile, spot: Spot) {
  require covers(tile, spot)
  require leftness(from, to, tile.a) <= 0,
    leftness(from, to, tile.b) <= 0,
    leftness(from, to, tile.c) <= 0
  claim leftness(from, to, spot) <= 0

  mean_is_not_positive(
    leftness(from, to, spot),
    (leftness(tile.b, tile.c, spot), leftness(from, to, tile.a)),
    (leftness(tile.c, tile.a, spot), leftness(from, to, tile.b)),
    (leftness(tile.a, tile.b, spot), leftness(from, to, tile.c)),
  )
}

// Each pair is a weight and a value.
proof fn mean_is_not_positive(mean: Int, a: (Int, Int), b: (Int, Int), c: (Int, Int)) {
  require a.0 > 0, b.0 > 0, c.0 > 0, a.1 <= 0, b.1 <= 0, c.1 <= 0
  require (a.0 + b.0 + c.0) * mean == a.0 * a.1 + b.0 * b.1 + c.0 * c.1
  claim mean <= 0
}

// Two faces that overlap, with the lower number first.
pub data Collision { first: Size, second: Size }

pub fn collisions(triangles: [Triangle]) -> List<Collision> {
  claim if result.is_empty() { lie_apart(triangles) }
  claim lists_every_overlap(result, triangles)

  tiles = triangles.map(triangle => Tile(triangle))
  var found = List<Collision>()
  for second in 0..tiles.size {
    invariant if found.is_empty() { lie_apart(triangles[..second]) }

    for first in 0..second {
      invariant if found.is_empty() {
        lie_apart(triangles[..second])
          and every earlier in 0..first { share_no_floor(tiles[earlier], tiles[second]) }
      }

      invariant lists_every_overlap(found, triangles[..second])
      invariant every earlier in 0..first {
        found.has(Collision { first: earlier, second })
          or share_no_floor(tiles[earlier], tiles[second])
      }

      if overlap(tiles[first], tiles[second]) { found.push(Collision { first, second }) }
    }
  }

  found
}

// Whether no spot on the floor is under two of the triangles.
pub spec fn lie_apart(triangles: [Triangle]) -> Bool {
  every second in 0..triangles.size {
    every first in 0..second {
      share_no_floor(Tile(triangles[first]), Tile(triangles[second]))
    }
  }
}

pub spec fn lists_every_overlap(found: [Collision], triangles: [Triangle]) -> Bool {
  every second in 0..triangles.size {
    every first in 0..second { is_listed_or_apart(found, triangles, first, second) }
  }
}

pub spec fn is_listed_or_apart(
  found: [Collision],
  triangles: [Triangle],
  first: Int,
  second: Int,
) -> Bool {
  0 <= first < second < triangles.size
    and (found.has(Collision { first, second })
      or share_no_floor(Tile(triangles[first]), Tile(triangles[second])))
}
