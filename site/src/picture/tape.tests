import ../dragons/clutch { Dragon }
import ../dragons/sheds { clean_shed, pattern_of }
import ./numerals { ink_of, is_beside }
import ./sheet { Sheet }

// Two convex shapes are apart if a side of either has all of the other outside it.
fn are_apart(one: [Point2], other: [Point2]) -> Bool {
  has_side_clear_of(one, other) or has_side_clear_of(other, one)
}

fn has_side_clear_of(shape: [Point2], other: [Point2]) -> Bool {
  any k in 0..4 {
    (from, side) = (shape[k], shape[(k + 1) % 4] - shape[k])
    inward = side.cross(shape[(k + 2) % 4] - from)
    other.all(point => side.cross(point - from) * inward < 0.0)
  }
}

test "on any edge, a tape mark is beside that edge, clear of the number, whole, and large enough to see" {
  set_time_limit(120s)
  (dragon, spread) = (each(Dragon.all), each(1, 2))
  mesh = dragon.body().mesh
  pattern = pattern_of(dragon, clean_shed(dragon, each(0..8)))
  sheet = Sheet(mesh, pattern, spread)
  meeting = vec2(95.0, 127.5)
  for i, label in pattern.labels {
    mark = tape_mark_for(label.edge, sheet.numerals[i], if spread == 2 { meeting } else { none })
    expect sheet.tape_marks.has(mark) == sheet.taped.has(label.number)

    // The white round it may touch the edge.
    square = mark.corners(0.999)
    expect square.all(corner => is_beside(sheet.faces[label.edge.face], label.edge.side, corner))
    expect are_apart(square, ink_of(sheet.numerals[i]))
    expect (square[1] - square[0]).length() * F64(spread) > 0.6
    quarters = Set.of(square.map(corner => (corner.x < meeting.x, corner.y < meeting.y)))
    expect spread == 1 or quarters.size == 1
  }
}
